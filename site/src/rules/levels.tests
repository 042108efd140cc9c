test "recipes alternate between the rack's rows, and never repeat a pass" {
  counts = Level.all.map(level => recipes(level.rack(), level.passes).size)
  expect counts == [8 * 4, 8 * 4 * 3, 12 * 6 * 5, 12 * 6 * 5 * 5, 12 * 6 * 5 * 5]
}

test "waves and fine teeth come in the later rounds" {
  expect Level.all.filter(level => level.rack().any(pass => pass.motion == :wave))
    == [:flamingo, :peacock]
  expect Level.all.filter(level => level.rack().any(pass => pass.teeth == :fine))
    == [:pheasant, :peacock]
}

test "every level deals a secret that's one of its recipes" {
  level = Level.all[each(0..5)]
  var rng = random.new(each(0..3))
  dealt = level.deal(edit rng)
  expect dealt.rack == level.rack()
  expect recipes(dealt.rack, level.passes).has(dealt.secret)
}
