// Keeps the bodies of one kind's samples. A body is the bytes after the kind.

import ../coding/context_map { full_part }
import ./counting { add_count }
import ./pairs { Pair, Tally }

// With blocks, nothing has to be moved as the samples grow, and little room is spare.
const block_size = 1 << 15

// A pass over the samples mostly waits for memory, so it asks for bytes this far ahead.
const read_ahead = 2048

// Whole bodies that aren't empty, end to end. One that's over block_size has a block to itself.
// `shortest` is the least of their sizes.
pub type Block { bytes: List<u8> = [], starts: List<u16> = [], shortest: Size = 0 }
  claim every start in @starts { start < @bytes.size and start + @shortest <= @bytes.size }
  claim every number in 1..@starts.size { @starts[number - 1] < @starts[number] }

pub type Bodies {
  pub readonly kind: u8,
  pub readonly blocks: List<Block> = [],
  empty_count: Size = 0,
}
  // Empty bodies take no memory, so nothing else says that their number fits in a Size.
  claim @count() <= Size.largest()

pub fn Bodies.new(kind: u8) -> Bodies { Bodies { kind } }

pub spec fn Bodies.count(self) -> Int { @empty_count + @blocks.sum(block => block.starts.size) }

pub fn Bodies.add(edit self, body: [u8]) {
  proved require @count() < Size.largest()
  claim @count() == (old self).count() + 1

  if body.is_empty() {
    @empty_count += 1
    return
  }

  if @blocks.is_empty() { @blocks.push(Block {}) }

  // A full block is kept as a copy of just the right size, and its lists are used again.
  last = @blocks.size - 1
  if @blocks[last].bytes.size + body.size > block_size {
    @blocks.insert(last, copy @blocks[last])
    @blocks[last + 1].bytes.clear()
    @blocks[last + 1].starts.clear()
  }

  // The lists that are used again would keep the room for such a body.
  if body.size > block_size {
    return @blocks.insert(@blocks.size - 1, Block {
      bytes: copy body,
      starts: [0],
      shortest: body.size,
    })
  }

  edit open = @blocks[@blocks.size - 1]
  open.shortest = if open.starts.is_empty() { body.size } else { min(open.shortest, body.size) }
  open.starts.push(u16(open.bytes.size))
  open.bytes.extend(body)
}

pub fn Bodies.size(self) -> Size {
  claim result == @count()

  @empty_count + @blocks.sum(block => block.starts.size)
}

// How many bodies have a byte at each position, up to a limit.
pub fn Bodies.column_sizes(self, limit: Size) -> List<Size> {
  claim every size in result { size > 0 }
  claim never panics

  by_size = @count_by_size(limit)
  var sizes = List<Size>(), left: Size = by_size.sum()
  for position in 0..max(by_size.size - 1, 0) {
    invariant left == by_size[position..].sum()

    left -= by_size[position]
    sizes.push(left)
  }

  sizes
}

// How many bodies have each size. One that's over the limit counts as that long.
fn Bodies.count_by_size(self, limit: Size) -> List<Size> {
  claim result.sum() == @count() and result.last() != 0 and result.size <= limit + 1
  claim never panics

  var by_size = List<Size>()
  if @empty_count > 0 { by_size.push(@empty_count) }
  for done, block in @blocks {
    spec counted = @empty_count + @blocks[..done].sum(earlier => earlier.starts.size)

    invariant by_size.sum() == counted and by_size.last() != 0

    for number, start in block.starts {
      invariant by_size.sum() == counted + number and by_size.last() != 0

      size = min(block.end_of(number) - start, limit)
      if by_size.size <= size { by_size.grow_to(size + 1, 0) }
      by_size[size] += 1
    }
  }

  by_size
}

// The commonest first part of a body's size.
pub fn Bodies.usual_size(self) -> u8 {
  claim never panics

  u8(@count_by_size(full_part).find_max_by(count => count) else 0)
}

// Counts the parts of the bodies' sizes, as a bundle codes them.
pub fn Bodies.tally_sizes(self, usual_size: u8, edit tally: Tally) {
  claim never panics except [add_count]

  if @empty_count > 0 {
    tally.add(Pair { previous: @kind, byte: 0 -% usual_size }, @empty_count)
  }

  for block in @blocks {
    for number, start in block.starts {
      size = block.end_of(number) - start
      if size >= full_part {
        tally.add(Pair { previous: @kind, byte: u8(full_part) -% usual_size }, size / full_part)
      }

      tally.add(Pair { previous: @kind, byte: u8(size % full_part) -% usual_size })
    }
  }
}

// Counts the bytes from `first` up to `end`, a whole column at a time.
pub fn Bodies.tally_columns(self, first: Size, end: Size, edit tally: Tally) {
  claim never panics except [add_count]

  if first >= end { return }
  if end == first + 1 { return @tally_column(first, edit tally) }
  if first == 0 { @tally_column(0, edit tally) }
  var position = max(first, 1), longer = List<[u8]>()
  for block in @blocks {
    for number, start in block.starts {
      body_end = block.end_of(number)
      if start + position < body_end { longer.push(block.bytes[start..body_end]) }
    }
  }

  while position < end and not longer.is_empty() {
    invariant position >= 1 and every body in longer { position < body.size }
    decreases end - position

    var kept: Size = 0
    for number in 0..longer.size {
      invariant kept <= number
        and every at, body in longer { position + Int(at < kept) < body.size }

      body = longer[number]
      tally.add(Pair { previous: body[position - 1], byte: body[position] })
      longer[kept] = body
      kept += Int(position + 1 < body.size)
    }

    longer.truncate(kept)
    position += 1
  }
}

// Counts the bytes at one position.
fn Bodies.tally_column(self, position: Size, edit tally: Tally) {
  claim never panics except [add_count]

  var found = List<Pair>()
  for block in @blocks {
    if position == 0 {
      for start in block.starts {
        tally.add(Pair { previous: @kind, byte: block.bytes[start] })
      }
    } else if position < block.shortest {
      for start in block.starts { tally.add(block.pair_at(start + position)) }
    } else if position < block.bytes.size {
      if found.size < block.starts.size {
        found.grow_to(block.starts.size, Pair { previous: 0, byte: 0 })
      }

      count = block.copy_column(position, edit found)
      for pair in found[..count] { tally.add(pair) }
    }
  }
}

// Whether a body reaches the position can't be predicted. So this copies some pair for every body,
// and then keeps it or doesn't. It returns how many it kept.
fn Block.copy_column(self, position: Size, edit found: [Pair]) -> Size {
  require 1 <= position < @bytes.size
  proved require found.size >= @starts.size
  claim result <= @starts.size
  claim never panics

  var count: Size = 0
  @each_span((start, end) => {
    found[count] = @pair_at(min(start + position, @bytes.size - 1))
    count += Int(start + position < end)
  })

  count
}

pub inline fn Block.size(self) -> Size { @starts.size }

pub inline fn Block.body(self, number: Size) -> [u8] {
  proved require number < @size()

  @bytes.prefetch(@starts[number] + read_ahead)
  @bytes[@starts[number]..@end_of(number)]
}

inline fn Block.pair_at(self, at: Size) -> Pair {
  proved require 1 <= at < @bytes.size

  @bytes.prefetch(at + read_ahead)
  both = @bytes.load_le16(at - 1)
  Pair { previous: u8.wrap(both), byte: u8(both >> 8) }
}

inline fn Block.end_of(self, number: Size) -> Size {
  @starts.get(number + 1).map(next => Int(next)) else @bytes.size
}

inline fn Block.each_span(self, visit: fn(Size, Size)) {
  for number in 1..@starts.size { visit(@starts[number - 1], @starts[number]) }
  if @starts.last() is some(start) { visit(start, @bytes.size) }
}
