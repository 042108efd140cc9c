// The round's clues in words, newest first.
import ../rules/clues { Thread }
import ../state/hand
import ../state/session
import ../words

pub view Ledger() {
  live log = session.current.round.log

  <section class="ledger">
    <h2>"What the table has seen"</h2>
    if @log.is_empty() {
      <p class="aside">
        "Only the feathers, so far. Their points lie on the tracks of the last comb."
      </p>
    }
    <ol>
      for index, entry in reverse @log key index {
        <li class="seat-{entry.seat}">
          <strong>{session.player(entry.seat).name}</strong>
          if entry.clue is :thread(thread) { <ThreadLine thread={thread} index={index}/> }
        </li>
      }
    </ol>
  </section>
}

// Pointing at the line picks out its thread in the hoop.
view ThreadLine(thread: Thread, index: Int) {
  <span
    class="clue"
    tabindex="0"
    on.pointerenter={hand.light(index)}
    on.pointerleave={hand.light(none)}
    on.focus={hand.light(index)}
    on.blur={hand.light(none)}
  >
    "Pass {thread.step + 1}: {words.journey(thread.path)}"
  </span>
}
