import ./search

test "nothing stands between a lost thing and the reader" (seed: u64) {
  set_time_limit(120s)
  made = search.plan_for(seed)
  for find in made.finds {
    for step in 1..500 {
      point = find.arc.to.plus(step, 2 * step, (step * 55).ceil_div(38))
      expect project(point).distance(project(find.arc.to)) < 1.0
      expect point.distance(made.garden.tree.crown) > made.garden.tree.radius
      expect not made.garden.fixtures.any(fixture => {
        block = fixture.block
        block.left < point.x < block.right
          and block.far < point.y < block.near
          and point.z < block.top
      })
    }
  }
}
