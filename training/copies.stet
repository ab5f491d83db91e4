// Deals with the samples that are only copies of another, as a broadcast is once for every client.
//
// A copy makes noise look predictable, since each of its bytes follows the same byte again. The
// trainer would then cluster thousands of contexts that are of no use to a new packet. But every
// copy is sent, so each still counts toward how much its bytes matter. There are three steps:
//
//   1. `find` takes a census of a kind (census.stet). If that shows enough copies, it thins the
//      kind to its originals, and gives each a weight.
//   2. `SlotCounts.of` keeps a slot's originals apart from their copies, so that fields.stet can
//      judge what's predictable by the originals alone.
//   3. `SlotCounts.weight` and `SlotCounts.sent` bring the copies back, to share out the contexts
//      and to make the tables.
//
// Every number of bodies or clients here includes the original, unless it's a number of copies.

import ./bodies { Bodies }
import ./body_keys { key_of }
import ./census { Census, Group }
import ./counting { add_count, total_count }
import ./pairs { Pair, PairCount, Tally }

// A kind is first judged by so many of its groups, which is quick.
const judged_groups = 1024

// Fewer copies than this share of a kind don't mislead the trainer.
const least_share = 1.0 / 16.0

pub type Clients = Size where it > 0

// A kind without its copies. `weighted` has those of the originals that count for more than one.
pub type Thinned {
  pub readonly originals: Bodies,
  weighted: List<Weighted>,
  pub readonly median_clients: Clients,
}

data Weighted { body: [u8], weight: Size where it > 1 }

// Sets a kind's copies apart, or returns none if it has too few of those to matter.
// `message_count` covers every kind.
pub fn find(all: Bodies, message_count: Size) -> Thinned? {
  claim if result is some(found) { found.originals.count() <= all.count() }
  claim never panics except [add_count]
  claim terminates

  // A fixed command is sent more often than its kind has different packets, and a broadcast isn't.
  // That says little of a rare kind, so the other kinds count for something too.
  common_count = (F64(all.size()) + F64(message_count) / 16.0).sqrt()
  judged = Census.of(all, judged_groups, common_count)
  if judged.copy_count() <= least_share * F64(all.size()) { return none }

  whole = Census.of(all, all.size(), common_count)
  thin(all, whole, Thinning.of(whole, common_count))
}

// Empty bodies aren't kept, since they have no bytes to learn.
fn thin(all: Bodies, whole: Census, thinning: Thinning) -> Thinned {
  claim result.originals.count() <= all.count()

  var originals = Bodies.new(all.kind), weighted = List<Weighted>()
  var turns = List.filled(whole.groups.size, u64(0))
  for done, block in all.blocks {
    spec passed = all.blocks[..done].sum(earlier => earlier.size())

    invariant originals.count() <= passed

    for number in 0..block.size() {
      invariant originals.count() <= passed + number

      body = block.body(number)
      key = key_of(body)
      if whole.groups.position(key) is some(place) {
        group = whole.groups.value_at(place)
        turns[place] +%= 1
        if not is_kept(key, turns[place], thinning.step(group)) { continue }

        weight = thinning.weight(group)
        if weight > 1 { weighted.push(Weighted { body, weight }) }
      }

      originals.add(body)
    }
  }

  Thinned { originals, weighted, median_clients: thinning.audience.median }
}

// Keeps one of every `step` of a group's bodies. The key decides which, since always keeping the
// first would teach only some of the sequence numbers.
inline fn is_kept(key: u64, turn: u64, step: Clients) -> Bool { (key +% turn) % u64(step) == 0 }

// Counts the copies' bytes from `first` up to `end`, as if each were just like its original.
pub fn Thinned.tally_copies(self, first: Size, end: Size, edit tally: Tally) {
  claim never panics except [add_count]

  for entry in @weighted {
    for position in first..min(end, entry.body.size) {
      previous = if position == 0 { @originals.kind } else { entry.body[position - 1] }
      tally.add(Pair { previous, byte: entry.body[position] }, entry.weight - 1)
    }
  }
}

// Says how many of a group's bodies are kept, and what each of those counts for. Common packets
// don't stand out from the broadcasts in, say, a list of phrases that get steadily rarer.
data Thinning { audience: Audience, common_stand_out: Bool }

fn Thinning.of(whole: Census, common_count: F64) -> Thinning {
  common_stand_out = whole.groups.all(
    (_, group) => group.cause != :broadcast or F64(group.count) < common_count / 2.0
  )

  Thinning { audience: Audience.of(whole), common_stand_out }
}

// One body is kept in every so many, which leaves just one of a broadcast. What repeats by chance
// was broadcast too, so it's thinned to keep its share of the kind. So are common packets if they
// don't stand out, or if every client could have had them equally often.
fn Thinning.step(self, group: Group) -> Clients {
  match group.cause {
    :broadcast => group.count
    :chance => @audience.mean
    :common if not @common_stand_out => @audience.mean
    :common => if group.count % @audience.median == 0 { @audience.median } else { 1 }
  }
}

// How many samples a body that's kept counts for.
fn Thinning.weight(self, group: Group) -> Clients {
  if group.copies() > 0 { @audience.evened_out(group) } else { @step(group) }
}

// How many clients a kind's broadcasts go to. That can vary, and each use needs its own measure.
// A packet that's seen once, and isn't ordinary, counts as a broadcast to one client.
data Audience {
  // Thinning shrinks the broadcasts by this much in all, so others keep their share if they do too.
  mean: Clients,

  // Some broadcast had just this many, as none need have had the mean. So it's the one to divide a
  // count by, to see if every client could have had an equal part.
  median: Clients,

  // This leaves out the broadcasts with no copies, since those aren't evened out toward it.
  mean_copies: F64,

  // How much of its difference from `mean_copies` a broadcast keeps.
  trust: F64,
}

// With so many groups in its kind, a broadcast's own count matters as much as the mean.
const trusted_groups = 512

fn Audience.of(whole: Census) -> Audience {
  var counts = List<Clients>()
  for _, group in whole.groups {
    if group.cause == :broadcast { counts.push(group.count) }
  }

  counts.sort()
  copy_count = whole.copy_count()
  Audience {
    mean: (1.0 + copy_count / F64(counts.size)).round().to_int_clamped(1, Size.largest()),
    median: counts.get(counts.size / 2) else 1,
    mean_copies: copy_count / F64(counts.count(count => count > 1)),
    trust: F64(whole.groups.size) / F64(whole.groups.size + trusted_groups),
  }
}

// Among a few broadcasts, the noise in those that had the most clients would pass for common bytes.
// So each one's number of copies is drawn toward the mean.
fn Audience.evened_out(self, broadcast: Group) -> Clients {
  copies = @mean_copies + @trust * (F64(broadcast.copies()) - @mean_copies)
  (1.0 + copies.round()).to_int_clamped(1, Size.largest())
}

// A slot's bytes. The originals show what can be predicted, and with the copies they're what's
// sent.
pub data SlotCounts { originals: List<PairCount>, copies: List<PairCount> = [] }

// `found` has the copies that thinning set apart from `kept`. There are none for headers, or for
// short or ordinary bodies, but those may be broadcast like the rest. So such a slot is split by
// the number of clients that it seems to have had.
pub fn SlotCounts.of(
  take kept: List<PairCount>,
  take found: List<PairCount>,
  known_clients: [Clients],
) -> SlotCounts {
  if not found.is_empty() { return SlotCounts { originals: kept, copies: found } }
  split_by_clients(kept, seeming_clients(kept, known_clients))
}

// The largest of the known numbers that over two thirds of the counts are multiples of.
fn seeming_clients(counts: [PairCount], known_clients: [Clients]) -> Clients {
  var largest: Clients = 1
  for known in known_clients {
    if known > largest and 3 * counts.count(entry => entry.count % known == 0) > 2 * counts.size {
      largest = known
    }
  }

  largest
}

// Takes one client's share of each count to be the originals.
fn split_by_clients(take counts: List<PairCount>, clients: Clients) -> SlotCounts {
  var slot = SlotCounts { originals: counts }
  if clients == 1 { return slot }
  for edit entry in slot.originals {
    share = entry.count.ceil_div(clients)
    if share < entry.count {
      slot.copies.push(PairCount { ..entry, count: entry.count - share })
    }

    entry.count = share
  }

  slot
}

// How many bytes were sent for each original one.
pub fn SlotCounts.weight(self) -> F64 {
  if @copies.is_empty() { return 1.0 }
  1.0 + byte_total(@copies) / byte_total(@originals)
}

fn byte_total(counts: [PairCount]) -> F64 { F64(total_count(pairs.byte_counts(counts))) }

// The counts of all that was sent. A pair may be listed twice.
pub fn SlotCounts.sent(take self, edit tally: Tally) -> List<PairCount> {
  // Some pairs have copies and others don't.
  if 0 < @copies.size < @originals.size { @spread_lone_copies(edit tally) }
  @originals + @copies
}

// Fixed commands may need hundreds of contexts, and then a broadcast of their kind leaves a few
// bytes of noise in each. With their copies, those would look common and take the commands' tables.
// So if only one original has a pair, its copies are dealt out among the contexts of all such
// pairs.
fn SlotCounts.spread_lone_copies(edit self, edit tally: Tally) {
  repeated = Set.of(@originals.filter(entry => entry.count > 1).map(entry => entry.pair))
  var lone = List<PairCount>(), turn: Size = 0
  for entry in @copies {
    if repeated.has(entry.pair) { tally.add(entry.pair, entry.count) } else { lone.push(entry) }
  }

  for entry in lone {
    for _ in 0..entry.count {
      turn = (turn + 1) % lone.size
      tally.add(Pair { ..entry.pair, previous: lone[turn].pair.previous })
    }
  }

  tally.drain_into(edit @copies)
}
