// The hoop during a game: its layers, and the clicks and keys that place the needle.
import ../picture/marbling { Marbling }
import ../rules/point { Point, nearest }
import ../state/hand
import ../state/rewind
import ../state/screen
import ../state/session
import ./chalk { Tracks }
import ./cloth { Cloth }
import ./frame { Layer, extent }
import ./snarl { Snarl }
import ./threads { Needlework }

// A speck may have come from beyond the hoop, so the picture shrinks until every thread fits.
live span = max(extent, threads.reach)

fn prick(event: PointerEvent) {
  if event.width <= 0.0 { return }
  scale = 2.0 * F64(@span) / event.width
  screen.place_needle(Point {
    x: nearest(event.x * scale) - @span,
    y: nearest(event.y * scale) - @span,
  })
}

fn steer(event: KeyEvent) {
  stride = if event.shift { 100 } else { 700 }
  (dx, dy) = match event.key {
    "ArrowLeft" => (-stride, 0)
    "ArrowRight" => (stride, 0)
    "ArrowUp" => (0, -stride)
    "ArrowDown" => (0, stride)
    "Enter" | " " => (0, 0)
    else => return
  }

  event.prevent_default()
  from = screen.needle else Point {}
  screen.place_needle(Point { x: from.x + dx, y: from.y + dy })
}

pub view Hoop() {
  live dealt = session.current.round.puzzle
  live pattern = Marbling { drops: @dealt.drops, combed_by: @dealt.secret }

  <div
    class="hoop"
    class.ready={screen.is_persons_turn}
    role="button"
    tabindex="0"
    aria-label="The hoop. The arrow keys move the needle."
    on.click={prick(event)}
    on.keydown={steer(event)}
  >
    <div class="layers" style.scale="{F64(extent) / F64(@span)}">
      <Cloth pattern={@pattern} level={session.current.level}/>
      if hand.chalked is some(pass) { <Layer is_round={true}><Tracks pass={pass}/></Layer> }
      if screen.phase == :choosing { <Layer><Needlework/></Layer> }
      if screen.phase is :tangled(seat, _) and rewind.is_at_end {
        <Layer>
          <Snarl level={session.current.level} seed={seat + session.current.round.log.size}/>
        </Layer>
      }
    </div>
  </div>
}
