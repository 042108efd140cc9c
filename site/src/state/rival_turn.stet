// A computer rival's turn.
import ../rules/record { Record }
import ../rules/rivals { Rival }
import ../rules/round { Round }
import ./help_dialog
import ./screen
import ./session

// A rival is given only the public evidence, and dice that have nothing to do with the game's seed.
task take_turn {
  run while screen.phase == :choosing and not help_dialog.is_open
  restart on session.history.events.size

  claim before Rival.choose(_, evidence, dice) {
    last Round.evidence returned evidence and last Record.dice returned dice
  }

  // It chooses once, so the page can't ask again until it likes the answer.
  claim Rival.choose.calls.size <= 1

  // The page makes the move that it chose, and no other.
  claim before session.try_call(recipe) {
    any Rival.choose() returned move { move == :call(recipe) }
  }

  claim before session.sew(spot, step) {
    any Rival.choose() returned move { move == :ask(spot, step) }
  }

  claim after Rival.choose() returned :call(_) { session.try_call called }
  claim never uses Round.play except [session.sew, session.try_call]
  claim never uses session.save except [session.sew, session.try_call]

  rival = session.mover.rival else return
  screen.move_needle(none)
  await sleep(2200ms)
  var dice = session.history.dice()
  match rival.choose(session.current.round.evidence(), edit dice) {
    :call(recipe) => session.try_call(recipe)
    :ask(spot, step) => {
      screen.move_needle(spot)
      await sleep(1s)
      session.sew(spot, step)
    }
  }
}
