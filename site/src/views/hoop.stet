// The hoop during a game, with everything that's drawn on it.
import ../picture/marbling { Marbling }
import ../rules/point { Point, nearest }
import ../state/hand
import ../state/rewind
import ../state/session
import ./chalk { Forecast, Tracks }
import ./cloth { Cloth }
import ./frame { Layer, extent }
import ./snarl { Snarl }
import ./threads { Needle, RunningStitch }

// A speck may have come from beyond the hoop, so the picture shrinks until every thread fits.
live reach = session.current.round.log
    .flat_map(entry => match entry.clue {
      :thread(thread) => thread.path.map(place => max(place.x.abs(), place.y.abs()) + 1000)
      :tangle(_) => []
    })
    .max()
  else 0

live span = max(extent, @reach)

fn prick(event: PointerEvent) {
  if event.width <= 0.0 { return }
  scale = 2.0 * F64(@span) / event.width
  session.place_needle(Point {
    x: nearest(event.x * scale) - @span,
    y: nearest(event.y * scale) - @span,
  })
}

fn steer(event: KeyEvent) {
  stride = if event.shift { 100 } else { 700 }
  (dx, dy) = match event.key {
    "ArrowLeft" => (-stride, 0)
    "ArrowRight" => (stride, 0)
    "ArrowUp" => (0, -stride)
    "ArrowDown" => (0, stride)
    "Enter" | " " => (0, 0)
    else => return
  }

  event.prevent_default()
  from = session.needle else Point {}
  session.place_needle(Point { x: from.x + dx, y: from.y + dy })
}

pub view Hoop() {
  live dealt = session.current.round.puzzle
  live pattern = Marbling { drops: @dealt.drops, combed_by: @dealt.secret }

  <div
    class="hoop"
    class.ready={session.is_persons_turn}
    role="button"
    tabindex="0"
    aria-label="The hoop. The arrow keys move the needle."
    on.click={prick(event)}
    on.keydown={steer(event)}
  >
    <div class="layers" style.scale="{F64(extent) / F64(@span)}">
      <Cloth pattern={@pattern} level={session.current.level}/>
      if hand.chalked is some(pass) { <Layer is_round={true}><Tracks pass={pass}/></Layer> }
      if session.phase == :choosing { <Layer><Needlework/></Layer> }
      if session.phase is :tangled(seat, _) and rewind.is_at_end {
        <Layer>
          <Snarl level={session.current.level} seed={seat + session.current.round.log.size}/>
        </Layer>
      }
    </div>
  </div>
}

view Needlework() {
  live log = session.current.round.log
  live lit = hand.spotlight else (@log.size - 1)

  for index, entry in @log key index {
    :thread(thread) = entry.clue else continue
    if hand.chalked is some(pass) and thread.could_follow(pass.heading) {
      <Forecast pass={pass} thread={thread}/>
    }
    <RunningStitch
      thread={thread}
      seat={entry.seat}
      is_lit={index == @lit}
      is_faint={hand.spotlight is not none and index != @lit}
    />
  }
  if session.needle is some(spot) {
    <Needle key="{spot.x},{spot.y}" spot={spot} seat={session.current.round.turn}/>
  }
}
