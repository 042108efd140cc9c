// The hoop during a game, with everything that's drawn on it.
import ../picture/buttons { button_radius }
import ../picture/marbling { Marbling }
import ../rules/point { Point, nearest }
import ../rules/round { Round }
import ../state/hand
import ../state/rewind
import ../state/screen
import ../state/session
import ../state/spotlight
import ./chalk { ChalkDots, ChalkRings, Forecasts, Tracks }
import ./cloth { Cloth }
import ./frame { Layer, extent }
import ./snarl { Snarl }
import ./threads { Arrowhead, InFront, Needle, Number, RunningStitch, Sewn }

live threads = lay_out(session.current.round)

fn lay_out(played: Round) -> List<Sewn> {
  var found = List<Sewn>()
  for clue, entry in played.log {
    :thread(thread) = entry.clue else continue
    found.push(Sewn { clue, seat: entry.seat, thread, button: thread.start() })
  }

  places = buttons.place(found.map(sewn => sewn.thread), played.puzzle.rack)
  List.filled_by(found.size, index => Sewn { ..found[index], button: places[index] })
}

// A speck may have come from beyond the hoop, so the picture shrinks until every thread fits.
live reach = @threads.map(sewn => room_for(sewn)).max() else 0

fn room_for(sewn: Sewn) -> Int {
  var room = max(sewn.button.x.abs(), sewn.button.y.abs()) + button_radius
  for place in sewn.thread.path { room = max(room, max(place.x.abs(), place.y.abs()) + 1000) }

  room
}

live span = max(extent, @reach)

fn prick(event: PointerEvent) {
  if event.width <= 0.0 { return }
  scale = 2.0 * F64(@span) / event.width
  screen.place_needle(Point {
    x: nearest(event.x * scale) - @span,
    y: nearest(event.y * scale) - @span,
  })
}

fn steer(event: KeyEvent) {
  stride = if event.shift { 100 } else { 700 }
  (dx, dy) = match event.key {
    "ArrowLeft" => (-stride, 0)
    "ArrowRight" => (stride, 0)
    "ArrowUp" => (0, -stride)
    "ArrowDown" => (0, stride)
    "Enter" | " " => (0, 0)
    else => return
  }

  event.prevent_default()
  from = screen.needle else Point {}
  screen.place_needle(Point { x: from.x + dx, y: from.y + dy })
}

pub view Hoop() {
  live dealt = session.current.round.puzzle
  live pattern = Marbling { drops: @dealt.drops, combed_by: @dealt.secret }

  <div
    class="hoop"
    class.ready={screen.is_persons_turn}
    role="button"
    tabindex="0"
    aria-label="The hoop. The arrow keys move the needle."
    on.click={prick(event)}
    on.keydown={steer(event)}
  >
    <div class="layers" style.scale="{F64(extent) / F64(@span)}">
      <Cloth pattern={@pattern} level={session.current.level}/>
      if hand.chalked is some(pass) { <Layer is_round={true}><Tracks pass={pass}/></Layer> }
      if screen.phase == :choosing { <Layer><Needlework/></Layer> }
      if screen.phase is :tangled(seat, _) and rewind.is_at_end {
        <Layer>
          <Snarl level={session.current.level} seed={seat + session.current.round.log.size}/>
        </Layer>
      }
    </div>
  </div>
}

// Each part is drawn for all the threads before the next is, so that no line crosses a number, and
// only arrowheads lie over the rings.
view Needlework() {
  live lit = spotlight.log_index else (session.current.round.log.size - 1)
  live picked: Sewn? = @threads.first_where(sewn => sewn.clue == spotlight.log_index)
  live clues = @threads.map(sewn => sewn.thread)

  if hand.chalked is some(pass) { <Forecasts pass={pass} threads={@clues}/> }
  <g>
    for sewn in @threads {
      <RunningStitch sewn={sewn} is_lit={sewn.clue == @lit} is_faint={is_faint(sewn)}/>
    }
    if @picked is some(sewn) { <InFront><RunningStitch sewn={sewn}/></InFront> }
  </g>
  <g>
    for sewn in @threads { <Number sewn={sewn} is_faint={is_faint(sewn)}/> }
  </g>
  if hand.chalked is some(pass) { <ChalkRings pass={pass} threads={@clues}/> }
  <g>
    for sewn in @threads { <Arrowhead sewn={sewn} is_faint={is_faint(sewn)}/> }
    if @picked is some(sewn) { <InFront><Arrowhead sewn={sewn}/></InFront> }
  </g>
  if hand.chalked is some(pass) { <ChalkDots pass={pass} threads={@clues}/> }
  if screen.needle is some(spot) {
    <Needle key="{spot.x},{spot.y}" spot={spot} seat={session.current.round.turn}/>
  }
}

fn is_faint(sewn: Sewn) -> Bool { spotlight.log_index is some(clue) and clue != sewn.clue }
