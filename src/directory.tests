import clock { FakeRandom }

test "a directory holds what a set would, as it grows to many blocks and empties again"
    with Random = FakeRandom {} {
  order = each("ascending", "descending", "random")
  var directory = Directory(), model = Set<Text>()
  for is_growing in [true, false] {
    for step in 0..600 {
      number = match order {
        "ascending" => step
        "descending" => 600 - step
        else => Random.below(600)
      }

      name = number.zero_pad(3)
      is_listed = is_growing != (order == "random" and Random.below(5) == 0)
      directory.set(name, is_listed)
      if is_listed { _ = model.add(name) } else { _ = model.swap_remove(name) }

      names = model.keys().sorted()
      expect directory.size == names.size and directory.first_names(1000) == names
      expect directory.first_names(20) == names.first_items(20)
      expect directory.blocks.all(block => 1 <= block.size <= max_block_size)
    }

    if is_growing { expect directory.blocks.size >= 3 }
  }
}
