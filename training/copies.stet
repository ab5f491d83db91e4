// Sets apart the samples that are only copies of another, as a broadcast is once for every client.
//
// A copy makes noise look predictable, since each of its bytes follows the same byte again. The
// trainer would then cluster thousands of contexts that are of no use to a new packet. But every
// copy is sent, so each still counts toward how much its bytes matter.

import splitmix

import ./bodies { Bodies, Thinned }
import ./counting { add_count }

// A kind is first judged by so many of its groups, which is quick.
const judged_groups = 1024

// Fewer copies than this share of a kind don't mislead the trainer.
const least_share = 1.0 / 16.0

// A kind that has copies, and how many clients its broadcasts usually go to.
pub data Broadcasts { bodies: Thinned, usual_clients: Int where it > 0 }

// Sets a kind's copies apart, or returns none if it has too few of those to matter.
// `message_count` covers every kind.
pub fn find(all: Bodies, message_count: Size) -> Broadcasts? {
  claim if result is some(found) { found.bodies.originals.count() <= all.count() }
  claim never panics except [add_count]
  claim terminates

  // A fixed command is sent more often than its kind has different packets, and a broadcast isn't.
  // That says little of a rare kind, so the other kinds count for something too.
  common_count = (F64(all.size()) + F64(message_count) / 16.0).sqrt()
  judged = Census.of(all, judged_groups, common_count)
  if judged.copy_count() <= least_share * F64(all.size()) { return none }
  thin(all, Census.of(all, all.size(), common_count), common_count)
}

// Keeps one body of each broadcast, which stands for the rest.
fn thin(all: Bodies, take census: Census, common_count: F64) -> Broadcasts {
  claim result.bodies.originals.count() <= all.count()

  // What repeats by chance was broadcast too, so it's thinned to keep its share of the kind. So are
  // common packets if they don't stand out, as in a list of phrases that get steadily rarer, or if
  // every client could have had them equally often.
  clients = census.mean_broadcast_count()
  common_stand_out = census.groups.all(
    (_, group) => group.cause != :broadcast or F64(group.count()) < common_count / 2.0
  )

  audience = Audience.of(census)
  usual_clients = 1 + census.median_copies()
  bodies = all.thin(body => {
    key = key_of(body)
    edit group = census.groups.get(key) else return 0  // It isn't known to be a copy.
    step = match group.cause {
      :broadcast => group.count()
      :common if not common_stand_out => clients
      :common => if group.count() % usual_clients == 0 { usual_clients } else { 1 }
      :chance => clients
    }

    // Always keeping the first copy would teach only some of the sequence numbers.
    group.turn +%= 1
    if (key +% group.turn) % u64(step) != 0 { return none }
    if group.has_copies() { audience.evened_out(group.repeats) } else { step - 1 }
  })

  Broadcasts { bodies, usual_clients }
}

// Among a few broadcasts, the noise in those that had the most clients would pass for common bytes.
// So each one's number of copies is drawn toward the `mean` of those that have any. `trust` is how
// much of its difference from that is kept.
data Audience { mean: F64, trust: F64 }

// With so many groups in its kind, a broadcast's own count matters as much as the mean.
const trusted_groups = 512

fn Audience.of(census: Census) -> Audience {
  copied = census.groups.count((_, group) => group.has_copies())
  Audience {
    mean: census.copy_count() / F64(copied),
    trust: F64(census.groups.size) / F64(census.groups.size + trusted_groups),
  }
}

fn Audience.evened_out(self, copies: Size) -> Size {
  (@mean + @trust * (F64(copies) - @mean)).round().to_int_clamped(0, Size.largest())
}

// The bytes that a copy shares with its original. A sequence number may be at either end.
inline fn shared_part(body: [u8]) -> [u8] {
  margin = min(body.size / 4, 8)
  body[margin..body.size - margin]
}

// A body and its copies have the same key. Every sample is hashed, and xxh took longer.
pub inline fn key_of(body: [u8]) -> u64 {
  shared = shared_part(body)
  var key = u64(body.size)
  for at in 0..shared.size - 8 by 8 {
    key = key *% splitmix.increment +% splitmix.mix(shared.load_le64(at))
  }

  splitmix.mix(key *% splitmix.increment +% shared.last_items(8).load_le64_padded())
}

// Why a body would be seen more than once.
type Cause = broadcast | common | chance

// The bodies that have one key.
data Group { first: [u8], repeats: Size = 0, cause: Cause = :chance, turn: u64 = 0 }

fn Group.count(self) -> Int { 1 + @repeats }

fn Group.has_copies(self) -> Bool { @cause == :broadcast and @repeats > 0 }

// Each of the groups stands for `scale` of the kind's.
data Census { groups: Map<u64, Group>, scale: F64 }

// Shorter bodies often repeat by chance, and have few slots to mislead.
const shortest_copy = 8

// A body that's expected this often among its kind's different ones may have repeated by chance.
const chance_repeats = 1.0 / 64.0

// If there are too many groups, this keeps those with the lowest keys, wherever their bodies are.
fn Census.of(all: Bodies, group_limit: Size, common_count: F64) -> Census {
  var groups = Map<u64, Group>(), last_key = u64.max_value(), scale = 1.0
  for block in all.blocks {
    for number in 0..block.size() {
      body = block.body(number)
      key = key_of(body)
      if key > last_key { continue }
      if edit groups.get(key) is some(group) {
        add_count(edit group.repeats, 1)
        continue
      }

      groups[key] = Group { first: body }
      if groups.size > group_limit {
        (last_key, scale) = (last_key / 2, scale * 2.0)
        groups.retain((kept, _) => kept <= last_key)
      }
    }
  }

  if groups.all((_, group) => group.repeats == 0) { return Census { groups, scale } }

  var habits = Habits {}
  for _, group in groups { habits.add(shared_part(group.first)) }
  different = scale * F64(groups.size)
  for _, edit group in groups {
    expected = different * habits.chance_of(shared_part(group.first))
    if group.first.size >= shortest_copy and expected < chance_repeats {
      group.cause = if F64(group.count()) < common_count { :broadcast } else { :common }
    }
  }

  Census { groups, scale }
}

fn Census.copy_count(self) -> F64 {
  var count = 0.0
  for _, group in @groups {
    if group.cause == :broadcast { count += F64(group.repeats) }
  }

  @scale * count
}

fn Census.mean_broadcast_count(self) -> Size {
  claim result > 0

  broadcasts = @scale * F64(@groups.count((_, group) => group.cause == :broadcast))
  (1.0 + @copy_count() / broadcasts).round().to_int_clamped(1, Size.largest())
}

fn Census.median_copies(self) -> Size {
  var repeats = List<Size>()
  for _, group in @groups {
    if group.cause == :broadcast { repeats.push(group.repeats) }
  }

  repeats.sort()
  repeats.get(repeats.size / 2) else 0
}

// Later positions share the first ones' columns, so that a huge body takes no more memory.
const column_count = 64

// How often each byte is seen in some context. The total starts at 1, so that no byte is certain.
data Spread { counts: [F32; 256] = [0.0; 256], total: F32 = 1.0 }

inline fn Spread.add(edit self, byte: u8) {
  @counts[byte] += 1.0
  @total += 1.0
}

// The bytes at each position, and those after each preceding byte.
data Habits {
  columns: List<Spread> = List.filled(column_count, Spread {}),
  followers: List<Spread> = List.filled(256, Spread {}),
} where columns.size == column_count and followers.size == 256

fn Habits.add(edit self, bytes: [u8]) {
  for position, byte in bytes {
    @columns[position % column_count].add(byte)
    if position > 0 { @followers[bytes[position - 1]].add(byte) }
  }
}

// How likely some bytes that were added are. Each goes by its position or, as suits text, by the
// preceding byte. There it's left out of its own count, or any rare pair would look likely.
fn Habits.chance_of(self, bytes: [u8]) -> F64 {
  var chance = 1.0
  for position, byte in bytes {
    column = @columns[position % column_count]
    var own = column.counts[byte] / column.total
    if position > 0 {
      after = @followers[bytes[position - 1]]
      own = max(own, (after.counts[byte] - 1.0) / after.total)
    }

    chance *= F64(own)
  }

  chance
}
