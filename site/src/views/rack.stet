// The rack of combs.
import ../rules/combs { Pass }
import ../state/hand
import ../state/screen
import ../state/session
import ./shelves { Shelf, Shelves, Tile }
import ./swatch { Swatch }

fn hint() -> Str {
  pass = hand.chalked else return "Pick up a comb to chalk its tracks on the hoop."
  if screen.is_in_tray { return "Ink goes furthest under a tooth." }
  for entry in session.current.round.log {
    if entry.clue is :thread(thread) and thread.could_follow(pass.heading) {
      return "A thread that fits ends in the middle of its ring."
    }
  }

  "No thread runs this comb’s way yet."
}

pub view Rack(rack: List<Pass>) {
  <Shelves title="The rack" advice={hint()}>
    for row, passes in rack.chunks(rack.size / 2) key row {
      <Shelf>
        for pass in passes key pass.label() {
          <Tile
            has_comb={true}
            aria-label={pass.label()}
            aria-pressed={hand.held == pass}
            on.click={hand.pick_up(pass)}
            on.pointerenter={hand.hover(pass)}
            on.pointermove={hand.move_on(pass)}
            on.pointerleave={hand.hover(none)}
          >
            <Swatch pass={pass}/>
          </Tile>
        }
      </Shelf>
    }
  </Shelves>
}
