// The card that says what's happening, and has the buttons for what can be done about it.
import ../banter { Mood, remark }
import ../rules/clues { Tangle }
import ../rules/round { tangle_cost }
import ../state/new_game
import ../state/screen
import ../state/session
import ../words
import ./portrait { Portrait }

live latest_thread: Text? = if screen.phase != :won
    and session.current.round.log.last() is some(entry)
    and entry.clue is :thread(thread) {
  "{session.player(entry.seat).name} sewed pass {thread.step + 1}: {words.journey(thread.path)}."
} else {
  none
}

// The tray takes its focus with it when a pattern is set, so this card picks it up.
pub view Prompt() {
  live is_combed = screen.phase == :choosing and session.current.round.comber is not none

  <section class="patch prompt" tabindex="-1" autofocus={@is_combed}>
    <div><Status/><LatestThread/></div>
    <div class="row"><Choices/><Banter/></div>
  </section>
}

view Status() {
  <div role="status">
    match screen.phase {
      :lobby | :practicing | :choosing => <Turn/>
      :looking_away => <h3>{words.look_away(session.mover)}</h3>
      :combing => {
        <h3>"{words.whose_turn(session.mover)} to comb"</h3>
        <p>
          "Lay a comb in each slot, with each pass crossing the last, and set your pattern. "
          "You’ll gain whatever it costs the table to undo."
        </p>
      }
      :calling => {
        <h3>"{session.mover.name} called a recipe"</h3>
        <p>"The combs run backward, last pass first…"</p>
      }
      :tangled(seat, tangle) => <Tangled seat={seat} tangle={tangle}/>
      :won => <Won/>
    }
  </div>
}

view Turn() {
  <h3>{words.whose_turn(session.mover)}</h3>
  if not screen.is_persons_turn {
    if @latest_thread is none { <p>"Try out the combs while you wait."</p> }
  } else if screen.needle is none {
    <p>"Push the needle into any spot in the hoop, or call a recipe."</p>
  } else {
    <p>"Follow this speck through which pass? Everyone will see."</p>
  }
}

// A screen reader is told of each thread once, though it's only shown while a rival thinks. The key
// makes a thread news even if its words are the same as the last one's.
view LatestThread() {
  if screen.phase == :choosing and not screen.is_persons_turn and @latest_thread is some(news) {
    <p aria-hidden="true">{news}</p>
  }
  <div role="status" class="sr-only">
    if @latest_thread is some(news) { <p key={session.current.round.log.size}>{news}</p> }
  </div>
}

view Tangled(seat: Int, tangle: Tangle) {
  <h3>"A tangle! {session.player(seat).name} lost {tangle_cost} points"</h3>
  <p>{words.snag(tangle)}</p>
}

view Won() {
  live news = words.win(session.players, session.current.round)

  if session.current.is_over() {
    <h3 class="outcome">{words.outcome(session.players, session.current.scores())}</h3>
    <p>"{@news} in the last round."</p>
  } else {
    <h3>{@news}</h3>
    <p>"Every speck is back in its drop."</p>
  }
}

view Choices() {
  if screen.is_persons_turn {
    for step in 0..session.current.round.puzzle.secret.size {
      <button
        class.primary={screen.needle is not none}
        disabled={screen.needle is none}
        on.click={session.ask(step)}
      >
        "Sew pass {step + 1}"
      </button>
    }
  } else if screen.phase == :looking_away {
    <button class="primary" autofocus on.click={screen.start_combing()}>"Start combing"</button>
  } else if screen.phase is :tangled(_, _) {
    <button class="primary" autofocus on.click={screen.smooth_out()}>"Back to the feathers"</button>
  } else if session.current.is_over() {
    <button
      class="primary"
      autofocus
      on.click={new_game.begin(session.players, session.current.takes_turns)}
    >
      "Play again"
    </button>
  } else if screen.phase == :won {
    <button class="primary" autofocus on.click={session.next_round()}>"Next round"</button>
  }
}

view Banter() {
  live cue: (Int, Mood) = match screen.phase {
    :lobby | :practicing | :looking_away | :combing | :choosing => (session.movers_seat, :thinking)
    :calling => (session.current.round.turn, :calling)
    :tangled(seat, _) => (seat, :tangled)
    :won => (session.current.round.turn, :winning)
  }

  (seat, mood) = @cue
  rival = session.player(seat).rival else return

  <p class="banter seat-{seat}">
    <Portrait rival={rival}/>
    <q>{remark(rival, mood, session.current.round.log.size + 2 * Int(session.current.level))}</q>
  </p>
}
