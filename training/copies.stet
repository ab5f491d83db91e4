// Sets apart the samples that are only copies of another, as a broadcast is once for every client.
//
// A copy makes noise look predictable, since each of its bytes follows the same byte again. The
// trainer would then cluster thousands of contexts that are of no use to a new packet. But every
// copy is sent, so each still counts toward how much its bytes matter.

import ./bodies { Bodies, Thinned }
import ./body_keys { key_of }
import ./census { Census }
import ./counting { add_count }

// A kind is first judged by so many of its groups, which is quick.
const judged_groups = 1024

// Fewer copies than this share of a kind don't mislead the trainer.
const least_share = 1.0 / 16.0

// A kind that has copies, and how many clients its broadcasts usually go to.
pub data Broadcasts { bodies: Thinned, usual_clients: Int where it > 0 }

// Sets a kind's copies apart, or returns none if it has too few of those to matter.
// `message_count` covers every kind.
pub fn find(all: Bodies, message_count: Size) -> Broadcasts? {
  claim if result is some(found) { found.bodies.originals.count() <= all.count() }
  claim never panics except [add_count]
  claim terminates

  // A fixed command is sent more often than its kind has different packets, and a broadcast isn't.
  // That says little of a rare kind, so the other kinds count for something too.
  common_count = (F64(all.size()) + F64(message_count) / 16.0).sqrt()
  judged = Census.of(all, judged_groups, common_count)
  if judged.copy_count() <= least_share * F64(all.size()) { return none }
  thin(all, Census.of(all, all.size(), common_count), common_count)
}

// Keeps one body of each broadcast, which stands for the rest.
fn thin(all: Bodies, census: Census, common_count: F64) -> Broadcasts {
  claim result.bodies.originals.count() <= all.count()

  // What repeats by chance was broadcast too, so it's thinned to keep its share of the kind. So are
  // common packets if they don't stand out, as in a list of phrases that get steadily rarer, or if
  // every client could have had them equally often.
  clients = mean_broadcast_count(census)
  common_stand_out = census.groups.all(
    (_, group) => group.cause != :broadcast or F64(group.count) < common_count / 2.0
  )

  audience = Audience.of(census)
  usual_clients = 1 + median_copies(census)
  var turns = List.filled(census.groups.size, u64(0))
  bodies = all.thin(body => {
    key = key_of(body)
    place = census.groups.position(key) else return 0  // It isn't known to be a copy.
    group = census.groups.value_at(place)
    step = match group.cause {
      :broadcast => group.count
      :common if not common_stand_out => clients
      :common => if group.count % usual_clients == 0 { usual_clients } else { 1 }
      :chance => clients
    }

    // Always keeping the first copy would teach only some of the sequence numbers.
    turns[place] +%= 1
    if (key +% turns[place]) % u64(step) != 0 { return none }
    if group.copies() > 0 { audience.evened_out(group.copies()) } else { step - 1 }
  })

  Broadcasts { bodies, usual_clients }
}

// Among a few broadcasts, the noise in those that had the most clients would pass for common bytes.
// So each one's number of copies is drawn toward the `mean` of those that have any. `trust` is how
// much of its difference from that is kept.
data Audience { mean: F64, trust: F64 }

// With so many groups in its kind, a broadcast's own count matters as much as the mean.
const trusted_groups = 512

fn Audience.of(census: Census) -> Audience {
  copied = census.groups.count((_, group) => group.copies() > 0)
  Audience {
    mean: census.copy_count() / F64(copied),
    trust: F64(census.groups.size) / F64(census.groups.size + trusted_groups),
  }
}

fn Audience.evened_out(self, copies: Size) -> Size {
  (@mean + @trust * (F64(copies) - @mean)).round().to_int_clamped(0, Size.largest())
}

fn mean_broadcast_count(census: Census) -> Size {
  claim result > 0

  broadcasts = F64(census.groups.count((_, group) => group.cause == :broadcast))
  (1.0 + census.copy_count() / broadcasts).round().to_int_clamped(1, Size.largest())
}

fn median_copies(census: Census) -> Size {
  var repeats = List<Size>()
  for _, group in census.groups {
    if group.cause == :broadcast { repeats.push(group.copies()) }
  }

  repeats.sort()
  repeats.get(repeats.size / 2) else 0
}
