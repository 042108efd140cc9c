import ./point { Point, hoop_radius }

test "recipes alternate between the rack's rows, and never repeat a pass" {
  counts = Level.all.map(level => recipes(level.rack(), level.passes).size)
  expect counts == [8 * 4, 8 * 4 * 3, 12 * 6 * 5, 12 * 6 * 5 * 5, 12 * 6 * 5 * 5]
}

test "waves and fine teeth come in the later rounds" {
  expect Level.all.filter(level => level.rack().any(pass => pass.motion == :wave))
    == [:flamingo, :peacock]
  expect Level.all.filter(level => level.rack().any(pass => pass.teeth == :fine))
    == [:pheasant, :peacock]
}

test "every level deals a secret that's one of its recipes" {
  level = Level.all[each(0..5)]
  var rng = random.new(each(0..3))
  dealt = level.deal(edit rng)
  expect dealt.rack == level.rack()
  expect recipes(dealt.rack, level.passes).has(dealt.secret)
}

// Drops reach beyond the hoop. This picks out those that show without relying on `in_sight`.
test "the answer is still the only one when just the drops that show whole are judged" {
  var rng = random.new(each(0..8))
  dealt = Level.all[each(0..5)].deal(edit rng)
  showing = dealt.drops.filter(drop => drop.center.is_within(hoop_radius - drop.radius, Point {}))
  expect Puzzle.checked(dealt.rack, showing, dealt.secret) is not none
}
