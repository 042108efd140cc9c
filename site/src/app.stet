// The page: the hoop on one side, and the lobby or the controls on the other.
import widgets/dialog
import widgets/toasts
import ./rules/game { Game }
import ./rules/record { Record }
import ./rules/round { Round }
import ./state/drafting
import ./state/help_dialog
import ./state/new_game
import ./state/rival_turn  // Importing this starts its task.
import ./state/saves
import ./state/screen
import ./state/session
import ./state/tray
import ./views/combing { BareHoop, TrayHoop }
import ./views/help { Help }
import ./views/hoop { Hoop }
import ./views/lobby { Lobby }
import ./views/panel { Panel, PracticePanel }
import ./views/sampler { Sampler }
import ./views/worktable { Stand, Worktable }

// Apart from replaying a saved game, no move goes around the claims in state/session. Among other
// things, those say that no move is saved if it's too late.
claim never uses Round.play except [session.sew, session.try_call, Record.replay]

claim never uses session.save except [
  session.sew,
  session.try_call,
  session.next_round,
  session.set_pattern,
]

claim never uses Game.set_pattern except [session.set_pattern, Record.replay]
claim never uses session.set_pattern except [tray.set_pattern]
claim never uses session.sew except [session.ask, rival_turn.take_turn]

// `leave` is listed because it stops a call that's under way.
claim never uses session.try_call except [session.call, rival_turn.take_turn, session.leave]

// Only a new game, a move or a changed draft writes to the browser's storage.
claim never uses Storage.set except [new_game.replace_game, session.save, saves.keep_draft]
claim never uses saves.keep_game except [new_game.replace_game, session.save]
claim never uses new_game.replace_game except [new_game.start]
claim never uses saves.keep_draft except [drafting.use_slot]

// A tab that has fallen behind saves no draft.
claim before saves.keep_draft(_, _, _) { saves.is_behind returned false }

// A new game doesn't replace an unfinished one unless the player agrees.
claim before new_game.start(_, _) {
  Record.is_unfinished returned false or dialog.confirm returned true
}

view Page() {
  <Worktable>
    if screen.phase == :lobby {
      <Stand><Sampler/></Stand>
      <Lobby/>
    } else if screen.phase == :practicing {
      <Stand><TrayHoop/></Stand>
      <PracticePanel/>
    } else {
      <Stand>
        match screen.phase {
          :looking_away => <BareHoop/>
          :combing => <TrayHoop/>
          else => <Hoop/>
        }
      </Stand>
      <Panel/>
    }
    if help_dialog.is_open { <Help/> }
    <dialog.ConfirmDialog/>
    <toasts.ToastList/>
  </Worktable>
}
