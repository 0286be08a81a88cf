type Small = u8 where it < 5

test "the fast sort agrees with the plain one, ties included" (drawn: List<(Small, Small)>) {
  costs = [0.0, -0.0, 0.5, 3.0, F64.infinity()]
  var items = List.filled_by(drawn.size, at => {
    (Length { cost: costs[drawn[at].0], steps: drawn[at].1 }, at)
  })

  wanted = items.sorted_by(item => item.0)
  sort_shortest_first(edit items, item => item.0)
  expect items == wanted
}
