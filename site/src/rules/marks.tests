import ./clues { count_lifted, sew }
import ./combs { Pass }
import ./point { Point }

const down = Pass { teeth: :wide, motion: :pull, heading: :down }
const right = Pass { ..down, heading: :right }
const zigzag_down = Pass { ..down, motion: :zigzag }
const zigzag_right = Pass { ..right, motion: :zigzag }

fn draft_of(combs: [Pass?]) -> Draft {
  var draft: Draft = Map()
  for step, comb in combs {
    if comb is some(pass) { draft[step] = pass }
  }

  draft
}

// A first pass's thread from the middle of the hoop, which `down` would carry to (0, 3200).
fn thread_to(x: Int, y: Int) -> Clue {
  path = List.filled_by(11, leg => Point { x: x * leg / 10, y: y * leg / 10 })
  :thread(Thread { needle: Point {}, step: 0, path })
}

test "a thread speaks only of its own pass" {
  clue = Clue.thread(sew([down, right], Point {}, 1))
  expect mark(clue, draft_of([right, none])) is none
  expect mark(clue, draft_of([none, right])) == :fits
  expect mark(clue, draft_of([zigzag_right, right])) == :fits
  expect mark(clue, draft_of([down, zigzag_right])) == :misfit
}

test "a thread fits up to the very edge of the round dot" {
  for (x, y) in [(0, 3266), (0, 3134), (-66, 3200), (46, 3247)] {
    expect mark(thread_to(x, y), draft_of([down])) == :fits
  }

  for (x, y) in [(0, 3267), (0, 3133), (1, 3266), (47, 3247), (0, -3200)] {
    expect mark(thread_to(x, y), draft_of([down])) == :misfit
  }
}

test "a short thread that runs across a comb doesn't fit it, though it ends on its dot" {
  // Both zigzags leave the ink still at 2800.
  short = sew([zigzag_down], Point { x: 2750, y: 2800 }, 0)
  expect short.start() != short.end()
  expect zigzag_right.forward(short.start()).is_within(66, short.end())
  expect mark(:thread(short), draft_of([zigzag_right])) == :misfit

  // A knot runs every way, so chalk rings it for either.
  knot = sew([zigzag_down], Point { x: 2800, y: 2800 }, 0)
  expect mark(:thread(knot), draft_of([zigzag_right])) == :fits
}

test "a tangle speaks of the passes that lifted and the one that snagged" {
  clue = Clue.tangle(Tangle { call: [down, right, zigzag_down, zigzag_right], lifted: 2 })
  expect mark(clue, draft_of([])) is none
  expect mark(clue, draft_of([none, down, zigzag_down, zigzag_right])) == :fits
  expect mark(clue, draft_of([right, down, zigzag_down, zigzag_right])) == :fits
  expect mark(clue, draft_of([down, none, zigzag_down, zigzag_right])) is none
  expect mark(clue, draft_of([right, down, none, zigzag_right])) is none
  expect mark(clue, draft_of([none, right, none, none])) == :misfit
  expect mark(clue, draft_of([none, none, down, none])) == :misfit
  expect mark(clue, draft_of([none, none, none, down])) == :misfit
}

test "a full recipe fits a tangle exactly when it would have tangled that call in the same way" {
  combs = [down, right, zigzag_down]
  recipes: List<List<Pass>> =
    List.filled_by(27, index => [combs[index / 9], combs[index / 3 % 3], combs[index % 3]])
  for call in recipes {
    for recipe in recipes {
      for lifted in 0..3 {
        is_marked_fit =
          mark(:tangle(Tangle { call, lifted }), draft_of(recipe.map(pass => some(pass)))) == :fits
        expect is_marked_fit == (count_lifted(recipe, call) == lifted)
      }
    }
  }
}

test "the comb that made a thread fits it" (pass: Pass, x: i16, y: i16) {
  expect mark(:thread(sew([pass], Point { x, y }, 0)), draft_of([pass])) == :fits
}
