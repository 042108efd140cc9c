// The slots in which a person puts their draft together, and the button that calls it.
import ../state/drafting
import ../state/session
import ../words
import ./shelves { Tile }
import ./slot_shelf { ShelfButton, Slot, SlotShelf }

fn advice() -> Text {
  step = drafting.uncrossed else return "Each pass crosses the last, and none repeats."
  "Passes {step + 1} and {step + 2} don’t cross, so this can’t win."
}

pub view DraftShelf(seat: Int) {
  live owner = session.player(seat)
  live title = if session.is_shared { words.whose_recipe(@owner) } else { "Your recipe" }

  <SlotShelf title={@title} advice={advice()} is_warning={drafting.uncrossed is not none}>
    if drafting.draft is some(draft) {
      for step in 0..drafting.passes {
        <Slot key={seat} step={step} comb={draft.get(step)} on.use={drafting.use_slot(step)}/>
      }
    } else {
      <Tile
        class="face-down"
        style.grid-column-end="span {drafting.passes}"
        on.click={drafting.show()}
      >
        {words.show_recipe(@owner)}
      </Tile>
    }
    <ShelfButton disabled={not drafting.can_call} on.click={drafting.make_call()}>
      "Call it!"
    </ShelfButton>
  </SlotShelf>
}
