// The page: the hoop on one side, and either the lobby or the game's controls on the other.
import ./state/session
import ./views/hoop { Hoop }
import ./views/lobby { Lobby }
import ./views/panel { Panel }

view Page() {
  <main class="worktable light">
    <div class="stand"><Hoop/></div>
    if session.phase == :lobby { <Lobby/> } else { <Panel/> }
  </main>
}
