// Whether a recipe fits a clue. It's handed only the clue and the slots, and never the secret.
import ./clues { Clue, Tangle, Thread }
import ./drafts { Laid }

// The red dot in the middle of a chalk ring.
pub const dot_radius = 66

pub table Mark | label: Str {
  fits         | "Fits"
  misfit       | "Doesn’t fit"
}

// Returns none if it takes more combs to tell.
pub fn mark(clue: Clue, laid: Laid) -> Mark? {
  match clue {
    :thread(thread) => mark_thread(thread, laid)
    :tangle(tangle) => mark_tangle(tangle, laid)
  }
}

fn mark_thread(thread: Thread, laid: Laid) -> Mark? {
  pass = try laid.get(thread.step)
  is_on_dot = pass.forward(thread.start()).is_within(dot_radius, thread.end())
  if thread.could_follow(pass.heading) and is_on_dot { :fits } else { :misfit }
}

fn mark_tangle(tangle: Tangle, laid: Laid) -> Mark? {
  snagged = tangle.call.size - 1 - tangle.lifted
  var is_filled = true
  for step in snagged..tangle.call.size {
    pass = laid.get(step) else {
      is_filled = false
      continue
    }

    is_as_called = pass == tangle.call[step]
    if is_as_called == (step == snagged) { return :misfit }
  }

  if is_filled { :fits } else { none }
}
