// Where each thread's number goes.
import math { tau }
import ../rules/clues { Thread }
import ../rules/combs { Pass }
import ../rules/point { Point }

// This includes its edge. No arrowhead or ring reaches as far from the place that it ends.
pub const number_radius = 440

// How far a number is from a stitch that it just touches.
const snug = 520

// Numbers keep clear of the rings of the whole rack, so they stay put while combs are tried out.
pub fn place(threads: [Thread], rack: [Pass]) -> List<Point> {
  claim result.size == threads.size
  claim every number in result {
    every thread in threads {
      are_apart(number, thread.end()) and every pass in rack {
        if thread.could_follow(pass.heading) { are_apart(number, pass.forward(thread.start())) }
      }
    }
  }

  claim every later in 0..result.size {
    every earlier in 0..later { are_apart(result[later], result[earlier]) }
  }

  stitches = threads.flat_map(thread => thread.path)
  ends = threads.flat_map(thread => ends_of(thread, rack))
  prove every thread in threads {
    ends.has(thread.end()) and every pass in rack {
      if thread.could_follow(pass.heading) { ends.has(pass.forward(thread.start())) }
    }
  }

  var numbers = List<Point>()
  for thread in threads { numbers.push(nearest_room(thread, ends, numbers, stitches)) }

  numbers
}

fn are_apart(one: Point, other: Point) -> Bool { not one.is_within(2 * number_radius, other) }

fn is_clear(spot: Point, others: [Point]) -> Bool { others.all(other => are_apart(spot, other)) }

// The places of a thread's arrowhead, and of every ring that it can be given.
fn ends_of(thread: Thread, rack: [Pass]) -> List<Point> {
  followed = rack.filter(pass => thread.could_follow(pass.heading))
  [thread.end()] + followed.map(pass => pass.forward(thread.start()))
}

// This looks straight behind the thread's start, then to either side, and then further out.
fn nearest_room(thread: Thread, ends: [Point], numbers: [Point], stitches: [Point]) -> Point {
  claim is_clear(result, ends) and is_clear(result, numbers)

  behind = thread.path[1].bearing(thread.start())
  var distance = snug
  loop {
    for sixteenths in [0, 1, -1, 2, -2, 3, -3, 4, -4, 5, -5, 6, -6, 7, -7, 8] {
      spot = thread.start().toward(behind + F64(sixteenths) * tau / 16.0, F64(distance))
      if not is_clear(spot, numbers) or not is_clear(spot, ends) { continue }

      // It's better to cover a few stitches than to stray far.
      if distance > 4 * snug or not stitches.any(stitch => spot.is_within(snug - 10, stitch)) {
        return spot
      }
    }

    distance += snug / 2
  }
}
