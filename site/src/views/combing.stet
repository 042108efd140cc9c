// The tray: a hoop of round drops, and the rack and slots to comb them with.
import ../picture/marbling { Marbling }
import ../state/hand
import ../state/tray
import ./chalk { Tracks }
import ./cloth { Cloth }
import ./frame { Layer }
import ./rack { Rack, Slot, SlotShelf }

pub view TrayHoop() {
  live pattern = Marbling { drops: tray.drops, combed_by: tray.combed_by }
  live label = if tray.combed_by.is_empty() {
    "Round drops of ink"
  } else {
    "Ink combed by {tray.combed_by.size.with_noun("pass", "passes")}"
  }

  <div class="hoop" role="img" aria-label={@label}>
    <Cloth pattern={@pattern} level={tray.level}/>
    if hand.chalked is some(pass) { <Layer is_round={true}><Tracks pass={pass}/></Layer> }
  </div>
}

pub view Tray() {
  <Rack rack={tray.level.rack()}/>
  <SlotShelf title="Your pattern" advice="The ink is combed up to the first empty slot.">
    for step in 0..tray.level.passes {
      <Slot step={step} laid={tray.laid.get(step)} on.use={tray.use_slot(step)}/>
    }
  </SlotShelf>
}
