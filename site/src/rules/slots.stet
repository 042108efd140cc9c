// The recipe that's on the table. Other modules can only get its combs from `seen`.
import ./combs { Pass }
import ./drafts { Laid }

pub type Slots { laid: Laid, is_face_up: Bool }

pub fn Slots.new(take laid: Laid, is_shared: Bool) -> Slots {
  claim result.laid == laid
  claim (result.seen() is none) == (is_shared and laid.size > 0)

  Slots { is_face_up: not is_shared or laid.is_empty(), laid }
}

// Returns none while the recipe lies face down.
pub fn Slots.seen(self) -> Laid? {
  if @is_face_up { @laid } else { none }
}

pub fn Slots.show(edit self) {
  claim @seen() == old @laid

  @is_face_up = true
}

// Lays the held comb in this step, or with empty hands, takes back the one that's there.
pub fn Slots.use(edit self, step: Int, edit held: Pass?) {
  claim if (old self).seen() is none { identical(self, old self) and held == old held }
  claim if (old self).seen() is some(before) {
    @seen() is some(after)
      and after.get(step) == old held
      and held == if old held is none { before.get(step) } else { none }
  }

  if not @is_face_up { return }
  pass = held.take() else {
    held = @laid.swap_remove(step)
    return
  }

  @laid.retain((_, other) => other != pass)
  @laid[step] = pass
}
