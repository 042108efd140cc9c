// The game's five hoops in miniature, each with what its winner and any comber gained.
import ../picture/marbling { Marbling, path_through }
import ../picture/silks
import ../rules/levels { Level }
import ../rules/puzzle { Puzzle }
import ../state/session
import ./silk { SilkArea }

pub view Gallery() {
  <section class="gallery">
    <h2>"On the wall"</h2>
    <ol>
      for level in Level.all { <Keepsake level={level}/> }
    </ol>
  </section>
}

view Keepsake(level: Level) {
  live finished = session.current.finished_round(level)

  <li>
    <svg viewBox="-6000 -6000 12000 12000" aria-hidden="true">
      if @finished is some(round) { <Miniature dealt={round.puzzle} level={level}/> }
    </svg>
    <em>{level.title}</em>
    if @finished is some(round) and round.winner is some(seat) {
      <strong class="taker seat-{seat}">"{session.player(seat).name} +{round.prize()}"</strong>
      if round.comber is some(comber) {
        <span class="taker seat-{comber}">
          "{session.player(comber).name} +{round.points(comber)}"
        </span>
      }
    }
  </li>
}

view Miniature(dealt: Puzzle, level: Level) {
  live bands = Marbling { drops: dealt.drops, combed_by: dealt.secret }.bands(400)
  live colors = silks.for_level(level)

  <circle r="6000" fill="#1b2036"/>
  for index, band in @bands key index {
    <SilkArea silk={@colors[band.silk]} d={path_through(band.edge)}/>
  }
}
