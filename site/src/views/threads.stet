// The round's threads as they lie in the hoop, and the needle that sews them.
import ../picture/marbling { path_through }
import ../picture/numbers { number_radius }
import ../rules/clues { Thread }
import ../rules/point { Point }
import ../rules/round { Round }
import ../state/hand
import ../state/screen
import ../state/session
import ../state/spotlight
import ./chalk { ChalkDots, ChalkRings, Forecasts }

// A thread in the hoop. `log_index` is its place in the round's log, which has tangles too.
data Sewn { key log_index: Int, seat: Int, thread: Thread, number_at: Point }

live all_sewn = lay_out(session.current.round)

fn lay_out(played: Round) -> List<Sewn> {
  var found = List<Sewn>()
  for log_index, entry in played.log {
    :thread(thread) = entry.clue else continue
    found.push(Sewn { log_index, seat: entry.seat, thread, number_at: thread.start() })
  }

  places = numbers.place(found.map(sewn => sewn.thread), played.puzzle.rack)
  List.filled_by(found.size, index => Sewn { ..found[index], number_at: places[index] })
}

// How far from the middle of the hoop the picture has to reach, to hold them all.
pub live reach = @all_sewn.map(sewn => room_for(sewn)).max() else 0

fn room_for(sewn: Sewn) -> Int {
  var room = max(sewn.number_at.x.abs(), sewn.number_at.y.abs()) + number_radius
  for place in sewn.thread.path { room = max(room, max(place.x.abs(), place.y.abs()) + 1000) }

  room
}

// Each part is drawn for all the threads before the next is, so that no line crosses a number, and
// only arrowheads lie over the rings.
pub view Needlework() {
  live tethered = spotlight.log_index else (session.current.round.log.size - 1)
  live in_front: Sewn? = @all_sewn.first_where(sewn => sewn.log_index == spotlight.log_index)
  live threads = @all_sewn.map(sewn => sewn.thread)

  if hand.chalked is some(pass) { <Forecasts pass={pass} threads={@threads}/> }
  <g>
    for sewn in @all_sewn {
      <RunningStitch
        sewn={sewn}
        is_tethered={sewn.log_index == @tethered}
        is_faint={is_faint(sewn)}
      />
    }
    if @in_front is some(sewn) { <InFront><RunningStitch sewn={sewn}/></InFront> }
  </g>
  <g>
    for sewn in @all_sewn { <Number sewn={sewn} is_faint={is_faint(sewn)}/> }
  </g>
  if hand.chalked is some(pass) { <ChalkRings pass={pass} threads={@threads}/> }
  <g>
    for sewn in @all_sewn { <Arrowhead sewn={sewn} is_faint={is_faint(sewn)}/> }
    if @in_front is some(sewn) { <InFront><Arrowhead sewn={sewn}/></InFront> }
  </g>
  if hand.chalked is some(pass) { <ChalkDots pass={pass} threads={@threads}/> }
  if screen.needle is some(spot) {
    <Needle key="{spot.x},{spot.y}" spot={spot} seat={session.current.round.turn}/>
  }
}

fn is_faint(sewn: Sewn) -> Bool {
  spotlight.log_index is some(index) and index != sewn.log_index
}

// A thin stalk leads from the number to the start, since the number may have had to stand aside.
view RunningStitch(sewn: Sewn, is_tethered: Bool = false, is_faint: Bool = false) {
  live path = path_through(sewn.thread.path)
  live stalk = path_through([sewn.number_at, sewn.thread.start()])

  <g class="thread seat-{sewn.seat}" class.faint={is_faint}>
    if is_tethered {
      <Tether from={sewn.thread.end()} to={sewn.thread.needle}/>
    }
    <g class="stalk">
      <path d={@stalk} stroke="#fff" stroke-width="130"/>
      <path d={@stalk} stroke="currentColor" stroke-width="70"/>
    </g>
    <path class="shade" d={@path} pathLength="1"/>
    <path class="floss" d={@path}/>
  </g>
}

// This says which pass the thread followed.
view Number(sewn: Sewn, is_faint: Bool) {
  <g class="number seat-{sewn.seat}" class.faint={is_faint}>
    <circle cx={sewn.number_at.x} cy={sewn.number_at.y} r="400"/>
    <text x={sewn.number_at.x} y={sewn.number_at.y + 200}>"{sewn.thread.step + 1}"</text>
  </g>
}

// A speck that went nowhere gets a knot, since an arrow would have to point somewhere.
view Arrowhead(sewn: Sewn, is_faint: Bool = false) {
  (from, to) = (sewn.thread.path[sewn.thread.path.size - 2], sewn.thread.end())

  <g class="end seat-{sewn.seat}" class.faint={is_faint}>
    if from == to {
      <circle class="tip" cx={to.x} cy={to.y} r="150"/>
    } else {
      <path
        class="tip"
        d="M20 0l-280 -200l50 200l-50 200z"
        transform="translate({to.x} {to.y}) rotate({from.bearing(to).to_degrees()})"
      />
    }
  </g>
}

// This goes over a thread that's already drawn. Moving that one would have it sewn all over again.
view InFront(children: view()) {
  <g class="in-front">children()</g>
}

// This ties a thread to the hole where its needle went in. It isn't the way that the speck went.
view Tether(from: Point, to: Point) {
  <g class="tether">
    <path d={path_through([from, to])} stroke="#14121f" stroke-width="170"/>
    <path d={path_through([from, to])} stroke="#fff" stroke-width="80"/>
    <circle class="hole" cx={to.x} cy={to.y} r="190"/>
  </g>
}

view Needle(spot: Point, seat: Int) {
  <g class="needle seat-{seat}" transform="translate({spot.x} {spot.y})">
    <circle r="330" fill="none" stroke="#14121f" stroke-width="170"/>
    <circle r="330" fill="none" stroke="#fff" stroke-width="80"/>
    <g class="steel">
      <path d="M0 0L3300 -1100" stroke="#000" stroke-width="150" opacity="0.35"/>
      <g transform="rotate(32)">
        <path
          d="M0 0Q-100 -700 -100 -2700Q-190 -3600 0 -3650Q190 -3600 100 -2700Q100 -700 0 0Z"
          fill="#e9edf3"
          stroke="#262b3a"
          stroke-width="44"
        />
        <path d="M0 -2950V-3400" stroke="#262b3a" stroke-width="80"/>
        <path d={loose_end} fill="none" stroke="#fff" stroke-width="190"/>
        <path d={loose_end} fill="none" stroke="currentColor" stroke-width="110"/>
      </g>
    </g>
  </g>
}

const loose_end = "M-900 -2500Q-700 -3300 0 -3200T1100 -2400T2200 -2000"
