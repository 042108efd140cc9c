test "drops never overlap, and neighboring bands have different silks" (seed: u32) {
  var rng = random.new(seed)
  drops = scatter(edit rng)
  expect drops.size >= 12
  for index, drop in drops {
    expect drops[..index].all(
      other => not other.center.is_within(other.radius + drop.radius, drop.center)
    )
    expect drop.silks.all(silk => 0 <= silk < silk_count)
    for band in 1..drop.silks.size { expect drop.silks[band] != drop.silks[band - 1] }
  }
}

test "a drop is in sight only if all of it is inside the hoop" {
  inside = Drop { center: Point { x: 3600, y: -4800 }, radius: 4000, silks: [0] }
  across = Drop { ..inside, radius: 4001 }
  around = Drop { ..inside, radius: 16_000 }
  expect in_sight([across, inside, around]) == [inside]
}
