// The page: the hoop on one side, and either the lobby or the game's controls on the other.
import ./picture/marbling
import ./picture/silks
import ./state/session
import ./views/cloth { Satin }
import ./views/frame { Frame }
import ./views/lobby { Lobby }
import ./views/panel { Panel }

view Page() {
  live dealt = session.current.round.puzzle

  <main class="worktable light">
    <div class="stand" style.aspect-ratio="1">
      <Frame>
        <Satin
          ink={marbling.combed(@dealt.drops, @dealt.secret)}
          colors={silks.for_level(session.current.level)}
        />
      </Frame>
    </div>
    if session.phase == :lobby { <Lobby/> } else { <Panel/> }
  </main>
}
