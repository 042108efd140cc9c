// The row of slots in which a draft is put together, and what can be read from them.
import ./combs { Pass }
import ./drafts { Draft }
import ./levels { could_be_secret }

// Other modules can only get the draft from `seen`.
pub type Slots { draft: Draft, is_face_up: Bool }

pub fn Slots.new(take draft: Draft, is_shared: Bool) -> Slots {
  claim result.draft == draft
  claim (result.seen() is none) == (is_shared and draft.size > 0)

  Slots { is_face_up: not is_shared or draft.is_empty(), draft }
}

// Returns none while the draft lies face down.
pub fn Slots.seen(self) -> Draft? {
  if @is_face_up { @draft } else { none }
}

pub fn Slots.show(edit self) {
  claim @seen() == old @draft

  @is_face_up = true
}

// Lays the held comb in this step, or with empty hands, takes back the one that's there.
pub fn Slots.use(edit self, step: Int, edit held: Pass?) {
  claim if (old self).seen() is none { identical(self, old self) and held == old held }
  claim if (old self).seen() is some(before) {
    @seen() is some(after)
      and after.get(step) == old held
      and held == if old held is none { before.get(step) } else { none }
  }

  if not @is_face_up { return }
  pass = held.take() else {
    held = @draft.swap_remove(step)
    return
  }

  @draft.retain((_, other) => other != pass)
  @draft[step] = pass
}

// The combs in the slots, in order, up to the first empty one.
pub fn in_line(draft: Draft, passes: Size) -> List<Pass> {
  claim result.size <= passes and every step in 0..result.size { draft.get(step) == result[step] }
  claim result.size == passes or not draft.has(result.size)

  var found = List<Pass>()
  for step in 0..passes {
    pass = draft.get(step) else return found
    found.push(pass)
  }

  found
}

spec fn runs_with_next(draft: Draft, step: Int) -> Bool {
  draft.get(step) is some(pass)
    and draft.get(step + 1) is some(next)
    and (pass.heading is :down | :up) == (next.heading is :down | :up)
}

// The first step whose comb isn't crossed by the comb in the next slot.
pub fn first_uncrossed(draft: Draft, passes: Size) -> Int? {
  claim if result is some(step) { 0 <= step < passes - 1 and runs_with_next(draft, step) }
  claim every step in 0..(result else (passes - 1)) { not runs_with_next(draft, step) }

  for step in 0..passes - 1 {
    if draft.get(step) is some(pass)
        and draft.get(step + 1) is some(next)
        and not next.crosses(pass) {
      return step
    }
  }

  none
}

// Nobody is warned off a draft that's right as far as it goes.
pub proof fn no_winner_is_warned(draft: Draft, secret: [Pass], rack: [Pass]) {
  require could_be_secret(secret, rack, secret.size)
  require every step in 0..secret.size {
    draft.get(step) is none or draft.get(step) == secret[step]
  }

  claim first_uncrossed(draft, secret.size) is none
}
