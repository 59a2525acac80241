// A set of names in order, for the hall to keep. Every change to the hall begins by copying it, so
// the names are in blocks that copies share, and an edit copies only one of them.

const max_block_size = 128

type Block = Frozen<List<Text>>

pub type Directory {
  blocks: Frozen<List<Block>> = Frozen.of([]),  // in order, and none of them empty
  pub readonly size: Size = 0,
}

pub fn Directory.new() -> Directory { Directory {} }

// Adds or removes a name, unless it's already as it should be.
pub fn Directory.set(edit self, name: Str, is_listed: Bool) {
  // It belongs in the last block that starts at or before it, or else in the first.
  at = max(@blocks.partition_point(block => block[0] <= name) - 1, 0)
  block = @blocks.get(at) else Frozen.of(List<Text>())
  position = block.partition_point(other => other < name)
  if (block.get(position) == name) == is_listed { return }

  var names = copy block.value
  if is_listed { names.insert(position, name) } else { names.remove(position) }
  @size += names.size - block.size
  @blocks = Frozen.of(@blocks[..at] + blocks_of(names) + @blocks[min(at + 1, @blocks.size)..])
}

fn blocks_of(take names: List<Text>) -> List<Block> {
  if names.is_empty() { return [] }
  if names.size <= max_block_size { return [Frozen.of(names)] }
  second_half = names.split_off(names.size / 2)
  [Frozen.of(names), Frozen.of(second_half)]
}

pub fn Directory.first_names(self, count: Size) -> List<Text> {
  var names = List<Text>()
  for block in @blocks.value {
    if names.size >= count { break }
    names.extend(block.first_items(count - names.size))
  }

  names
}
