// A shelf of slots, for a round's draft or for the tray's.
import ../rules/combs { Pass }
import ../state/hand
import ./shelves { Shelf, Shelves, Tile }
import ./swatch { Swatch }

pub view SlotShelf(title: Str, advice: Str, is_warning: Bool, children: view()) {
  <Shelves
    class="draft"
    tabindex="-1"
    title={title}
    advice={advice}
    is_warning={is_warning}
    is_announced={true}
  >
    <Shelf>children()</Shelf>
  </Shelves>
}

pub view Slot(step: Int, comb: Pass?, on.use) {
  live contents = comb.map(pass => pass.label()) else "empty"

  <Tile
    class="slot"
    has_comb={comb is not none}
    class.inviting={hand.held is not none}
    aria-label="Pass {step + 1}: {@contents}"
    on.click={on.use()}
  >
    <span class="ordinal">"{step + 1}"</span>
    if comb is some(pass) {
      <Swatch pass={pass}/>
    } else if hand.held is not none {
      "Lay it here"
    } else {
      "Empty"
    }
  </Tile>
}

// This goes after the last slot.
pub view ShelfButton(children: view(), ...button) {
  <button class="primary call" ...>children()</button>
}
