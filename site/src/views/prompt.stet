// The card that says what's happening, and has the buttons for what can be done about it.
import ../state/session
import ../words

pub view Prompt() {
  <section class="patch prompt" tabindex="-1">
    <Question/>
  </section>
}

view Question() {
  live passes = session.current.round.puzzle.secret.size

  <div role="status">
    <h3>{words.whose_turn(session.mover)}</h3>
    if session.needle is none {
      <p>"Push the needle into any spot in the hoop, or call the recipe."</p>
    } else {
      <p>"Follow this speck through which pass? Everyone will see."</p>
    }
  </div>
  <div class="row">
    for step in 0..@passes {
      <button
        class.primary={session.needle is not none}
        disabled={session.needle is none}
        on.click={session.ask(step)}
      >
        "Sew pass {step + 1}"
      </button>
    }
  </div>
}
