// The round's clues in words, newest first, and whether the draft in the slots fits each.
import ../rules/clues { Clue, Tangle, Thread }
import ../rules/round { Entry }
import ../state/drafting
import ../state/screen
import ../state/session
import ../state/spotlight
import ../words
import ./worktable

pub view Ledger() {
  live log = session.current.round.log

  <section class="ledger">
    <h2>"What the table has seen"</h2>
    if @log.is_empty() {
      <p class="aside">
        "Only the feathers, so far. Their points lie on the tracks of the last comb."
      </p>
    }
    <ol>
      for index, entry in reverse @log key index { <Line entry={entry} index={index}/> }
    </ol>
  </section>
}

// Pointing at any part of a thread's line, or focusing it, picks out its thread in the hoop. A
// finger doesn't point, since it also lands on lines to scroll, but its tap gives the line the
// focus.
view Line(entry: Entry, index: Int) {
  live picks: Int? = if entry.clue is :thread(_) { some(index) } else { none }

  <li
    class="seat-{entry.seat}"
    tabindex="-1"
    on.pointerenter={if not event.touch { spotlight.point_at_line(@picks) }}
    on.pointerleave={if not event.touch { spotlight.point_at_line(none) }}
    on.focusin={spotlight.focus_line(@picks)}
    on.focusout={spotlight.focus_line(none)}
  >
    <strong>{session.player(entry.seat).name}</strong>
    match entry.clue {
      :thread(thread) => <ThreadLine thread={thread} index={index}/>
      :tangle(tangle) => <TangleLine tangle={tangle} index={index}/>
    }
  </li>
}

view ThreadLine(thread: Thread, index: Int) {
  <span class="clue" tabindex="0" aria-describedby="mark-{index}">
    "Pass {thread.step + 1}: {words.journey(thread.path)}"
  </span>
  <ClueMark clue={:thread(thread)} index={index}/>
}

fn look_again(index: Int) {
  screen.look_at_tangle(index)
  worktable.recall_result()
}

view TangleLine(tangle: Tangle, index: Int) {
  live called = tangle.call.map(pass => pass.label().lower_ascii()).join(", ")

  <span class="clue">"Called {@called}. {words.snag(tangle)}"</span>
  <ClueMark clue={:tangle(tangle)} index={index}/>
  if screen.phase is :choosing | :tangled(_, _) {
    <button class="link" on.click={look_again(index)}>"Look again"</button>
  }
}

view ClueMark(clue: Clue, index: Int) {
  live mark = drafting.mark(clue)

  <span id="mark-{index}" class="mark" class.misfit={@mark == :misfit}>{@mark?.label else ""}</span>
}
