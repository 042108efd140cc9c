import ./picture/marbling
import ./picture/silks
import ./rules/game { Game }
import ./views/cloth { Satin }
import ./views/frame { Frame }

var played = Game(Random.below(1_000_000_000), 1)

view Page() {
  live dealt = @played.round.puzzle

  <main class="worktable light">
    <div class="stand" style.aspect-ratio="1">
      <Frame>
        <Satin
          ink={marbling.combed(@dealt.drops, @dealt.secret)}
          colors={silks.for_level(@played.level)}
        />
      </Frame>
    </div>
    <h1>"Uncomb the Feather"</h1>
  </main>
}
