// Sorts a kind's bodies into groups with the same key, and judges why each group's would repeat.

import ./bodies { Bodies }
import ./body_keys { key_of, shared_part }
import ./counting { add_count }

// Why a body would be seen more than once.
pub type Cause =
  | broadcast  // It was sent to several clients at one time.
  | common     // It's sent again and again, like a fixed command.
  | chance     // It's so short or ordinary that different packets can happen to have it.

// The bodies that have one key. `count` includes the first.
pub type Group { first: [u8], pub readonly count: Size, pub readonly cause: Cause = :chance }
  claim @count > 0

// A broadcast's bodies, apart from the original. No other group has any.
pub fn Group.copies(self) -> Size {
  if @cause == :broadcast { @count - 1 } else { 0 }
}

// It has the groups whose keys are at most `last_key`, and each stands for `scale` of the kind's.
pub type Census {
  pub readonly groups: Map<u64, Group> = Map(),
  last_key: u64 = u64.max_value(),
  scale: F64 = 1.0,
}

// A group that has at least `common_count` bodies isn't a broadcast.
pub fn Census.of(all: Bodies, group_limit: Size, common_count: F64) -> Census {
  var found = grouped(all, group_limit)
  found.classify(common_count)
  found
}

fn grouped(all: Bodies, group_limit: Size) -> Census {
  var found = Census {}
  for block in all.blocks {
    for number in 0..block.size() {
      body = block.body(number)
      key = key_of(body)
      if key > found.last_key { continue }
      if edit found.groups.get(key) is some(group) {
        add_count(edit group.count, 1)
      } else {
        found.groups[key] = Group { first: body, count: 1 }
        if found.groups.size > group_limit { found.sample_half() }
      }
    }
  }

  found
}

// Going by keys keeps or drops a whole group, wherever its bodies are.
fn Census.sample_half(edit self) {
  last_key = @last_key / 2
  @groups.retain((key, _) => key <= last_key)
  (@last_key, @scale) = (last_key, @scale * 2.0)
}

// Shorter bodies often repeat by chance, and have few slots to mislead.
const shortest_copy = 8

// A body that's expected this often among its kind's different ones may have repeated by chance.
const chance_repeats = 1.0 / 64.0

fn Census.classify(edit self, common_count: F64) {
  if @groups.all((_, group) => group.count == 1) { return }

  var habits = Habits {}
  for _, group in @groups { habits.add(shared_part(group.first)) }
  different = @scale * F64(@groups.size)
  for _, edit group in @groups {
    expected = different * habits.chance_of(shared_part(group.first))
    if group.first.size >= shortest_copy and expected < chance_repeats {
      group.cause = if F64(group.count) < common_count { :broadcast } else { :common }
    }
  }
}

// About how many copies the whole kind has.
pub fn Census.copy_count(self) -> F64 {
  var count = 0.0
  for _, group in @groups { count += F64(group.copies()) }
  @scale * count
}

// Later positions share the first ones' columns, so that a huge body takes no more memory.
const column_count = 64

// How often each byte is seen in some context. The total starts at 1, so that no byte is certain.
data Spread { counts: [F32; 256] = [0.0; 256], total: F32 = 1.0 }

inline fn Spread.add(edit self, byte: u8) {
  @counts[byte] += 1.0
  @total += 1.0
}

// The bytes at each position, and those after each preceding byte.
data Habits {
  columns: List<Spread> = List.filled(column_count, Spread {}),
  followers: List<Spread> = List.filled(256, Spread {}),
} where columns.size == column_count and followers.size == 256

fn Habits.add(edit self, bytes: [u8]) {
  for position, byte in bytes {
    @columns[position % column_count].add(byte)
    if position > 0 { @followers[bytes[position - 1]].add(byte) }
  }
}

// How likely some bytes that were added are. Each goes by its position or, as suits text, by the
// preceding byte. There it's left out of its own count, or any rare pair would look likely.
fn Habits.chance_of(self, bytes: [u8]) -> F64 {
  var chance = 1.0
  for position, byte in bytes {
    column = @columns[position % column_count]
    var own = column.counts[byte] / column.total
    if position > 0 {
      after = @followers[bytes[position - 1]]
      own = max(own, (after.counts[byte] - 1.0) / after.total)
    }

    chance *= F64(own)
  }

  chance
}
