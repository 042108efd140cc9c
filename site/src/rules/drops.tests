test "drops never overlap, and neighboring bands have different silks" (seed: u32) {
  var rng = random.new(seed)
  drops = scatter(edit rng)
  expect drops.size >= 12
  for index, drop in drops {
    expect drops[..index].all(
      other => not other.center.is_within(other.radius + drop.radius, drop.center)
    )
    expect drop.silks.all(silk => 0 <= silk < silk_count)
    for band in 1..drop.silks.size { expect drop.silks[band] != drop.silks[band - 1] }
  }
}
