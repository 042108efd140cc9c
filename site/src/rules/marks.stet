// Whether a draft fits a clue. It's handed only the clue and the draft, and never the secret.
import ./clues { Clue, Tangle, Thread }
import ./combs { Pass, pass_runs_its_way }
import ./drafts { Draft }
import ./round { Round }

// The red dot in the middle of a chalk ring.
pub const dot_radius = 66

pub table Mark | label: Str {
  fits         | "Fits"
  misfit       | "Doesn’t fit"
}

// Returns none if it takes more combs to tell.
pub fn mark(clue: Clue, draft: Draft) -> Mark? {
  claim if clue is :thread(thread) {
    if draft.get(thread.step) is some(pass) {
      result == if ends_on_dot(thread, pass) { Mark.fits } else { Mark.misfit }
    } else {
      result is none
    }
  }

  claim if clue is :tangle(tangle) and 0 <= tangle.lifted < tangle.call.size {
    (result == :misfit) == goes_against(tangle, draft)
      and (result == :fits) == (not goes_against(tangle, draft) and covers(tangle, draft))
  }

  match clue {
    :thread(thread) => mark_thread(thread, draft)
    :tangle(tangle) => mark_tangle(tangle, draft)
  }
}

fn mark_thread(thread: Thread, draft: Draft) -> Mark? {
  pass = try draft.get(thread.step)
  is_on_dot = pass.forward(thread.start()).is_within(dot_radius, thread.end())
  if thread.could_follow(pass.heading) and is_on_dot { :fits } else { :misfit }
}

fn mark_tangle(tangle: Tangle, draft: Draft) -> Mark? {
  snagged = tangle.call.size - 1 - tangle.lifted
  var is_filled = true
  for step in snagged..tangle.call.size {
    invariant is_filled == every earlier in snagged..step { draft.has(earlier) }
    invariant every earlier in snagged..step {
      if draft.get(earlier) is some(kept) { (kept == tangle.call[earlier]) == (earlier > snagged) }
    }

    pass = draft.get(step) else {
      is_filled = false
      continue
    }

    is_as_called = pass == tangle.call[step]
    if is_as_called == (step == snagged) { return :misfit }
  }

  if is_filled { :fits } else { none }
}

// The chalk's test. A millimeter is 100.
spec fn ends_on_dot(thread: Thread, pass: Pass) -> Bool {
  (start, end) = (thread.start(), thread.end())
  (wide, tall) = ((end.x - start.x).abs(), (end.y - start.y).abs())
  (dx, dy) = (pass.forward(start).x - end.x, pass.forward(start).y - end.y)
  runs_its_way = if pass.heading is :down | :up { tall >= wide } else { wide >= tall }
  runs_its_way and dx * dx + dy * dy <= 66 * 66
}

spec fn goes_against(tangle: Tangle, draft: Draft) -> Bool {
  first_lifted = tangle.call.size - tangle.lifted
  draft.get(first_lifted - 1) == tangle.call[first_lifted - 1]
    or any step in first_lifted..tangle.call.size {
      draft.get(step) is some(pass) and pass != tangle.call[step]
    }
}

spec fn covers(tangle: Tangle, draft: Draft) -> Bool {
  every step in tangle.call.size - tangle.lifted - 1..tangle.call.size { draft.has(step) }
}

// Nobody is put off a draft that's right as far as it goes, and the whole secret fits every clue.
pub proof fn right_combs_fit(played: Round, index: Int, draft: Draft) {
  require 0 <= index < played.log.size
  require every step, pass in played.puzzle.secret {
    draft.get(step) is none or draft.get(step) == pass
  }

  spec clue = played.log[index].clue
  spec secret = played.puzzle.secret
  claim mark(clue, draft) != :misfit
  claim if every step in 0..secret.size { draft.has(step) } { mark(clue, draft) == :fits }

  if clue is :thread(thread) and draft.has(thread.step) {
    right_comb_fits_thread(thread, secret, draft)
  }
}

// The right comb fits its thread, whatever is in the other slots.
pub proof fn right_comb_fits_thread(thread: Thread, secret: [Pass], draft: Draft) {
  require Clue.thread(thread).is_true_of(secret) and draft.get(thread.step) == secret[thread.step]
  claim mark(:thread(thread), draft) == :fits

  prove thread.end() == secret[thread.step].forward(thread.start())

  pass_runs_its_way(secret[thread.step], thread.start())
}
