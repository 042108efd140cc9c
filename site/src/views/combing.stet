// The tray: a hoop of round drops, and the rack and slots to comb them with.
import ../picture/marbling { Marbling }
import ../state/hand
import ../state/tray
import ./chalk { Tracks }
import ./cloth { Cloth }
import ./frame { Frame, Layer }
import ./rack { Rack }
import ./slot_shelf { ShelfButton, Slot, SlotShelf }

// The drops are for the comber's eyes alone, so they wait until the others have looked away.
pub view BareHoop() {
  <div class="hoop" role="img" aria-label="A bare hoop"><Frame><g/></Frame></div>
}

pub view TrayHoop() {
  live pattern = Marbling { drops: tray.drops, combed_by: tray.combed_by }
  live label = if tray.combed_by.is_empty() {
    "Round drops of ink"
  } else {
    "Ink combed by {tray.combed_by.size.with_noun("pass", "passes")}"
  }

  <div class="hoop" role="img" aria-label={@label}>
    <Cloth pattern={@pattern} level={tray.level}/>
    if hand.chalked is some(pass) { <Layer is_round={true}><Tracks pass={pass}/></Layer> }
  </div>
}

fn warning() -> Text? {
  if tray.has_other_answer { return "Another recipe undoes this too. Change a comb." }
  step = try tray.uncrossed
  "Passes {step + 1} and {step + 2} don’t cross, so this can’t be set."
}

pub view Tray() {
  live advice = warning() else "The ink is combed up to the first empty slot."

  <Rack rack={tray.level.rack()}/>
  <SlotShelf title="Your pattern" advice={@advice} is_warning={warning() is not none}>
    for step in 0..tray.level.passes {
      <Slot step={step} comb={tray.draft.get(step)} on.use={tray.use_slot(step)}/>
    }
    if not tray.is_practice {
      <ShelfButton disabled={not tray.can_set} on.click={tray.set_pattern()}>
        "Set this pattern"
      </ShelfButton>
    }
  </SlotShelf>
}
