// Checks the clustering's bounds as a real build works them out, since tests run vector code a lane
// at a time. test/vectors.sh builds it for each kind of processor, and compares what it prints.

import crc
import parallel
import random

import ../bench/server_traffic
import ../support/hard_cases
import ../support/packets { trainer_of }
import ../training/pool { Pool }
import ../training/rough_log { log_error, log_scale, scaled_log }
import ../training/shelf { section_count }

fn main() {
  Console.print(
    "logarithms: {checksum(parallel.filled_by(32, octave => check_octave(octave - 1)))}"
  )
  Console.print("bounds: {checksum(parallel.filled_by(1500, check_family))}")
  Console.print("models: {model_checksums()}")
}

fn checksum(parts: [u64]) -> u32 {
  crc.crc32(0, parts.flat_map(part => copy part.le_bytes()[..]))
}

inline fn mixed(hash: u64, value: u64) -> u64 { hash *% 1_000_003 +% value }

// Tries every F32 from 2^power to twice that. Counts and their halves go from 2^-1 to 2^31.
simd fn check_octave(power: Int) -> u64 {
  var hash = u64(0)
  for step in 0..=1 << 23 {
    count = F32.from_bits(u32(((127 + power) << 23) + step))
    rough = scaled_log(count)
    error = F64(rough) / F64(log_scale) - F64(count).log2()
    if not (error.abs() < log_error) { panic("the rough logarithm of {count} is off by {error}") }
    hash = mixed(hash, rough.bits())
  }

  hash
}

// Searches a pool in both directions, with reaches that tie exactly with the merges' costs.
fn check_family(seed: Int) -> u64 {
  var rng = random.new(seed), all = Pool.new(), hash = u64(0)
  family = hard_cases.family(edit rng, 36)
  for one in family { all.push(one) }

  for index, one in family {
    costs = family.map(other => one.merge_cost(other))
    for earlier in 0..index {
      all.set_reach(earlier, all.members[index].section(), costs[earlier])
    }

    leads = all.earlier_leads(index)
    if leads.size != index { panic("an earlier merge was passed over, with seed {seed}") }
    for lead in leads {
      if lead.bound > costs[lead.index] { panic("a bound is too high, with seed {seed}") }
      hash = mixed(hash, u64.wrap(lead.bound))
    }

    lists = List.filled_by(section_count, section => all.later_merges(index, section))
    for later in index + 1..family.size {
      front = lists[all.members[later].section()].front()
      if front.cost != costs[front.partner]
          or (costs[later], later) < (front.cost, Int(front.partner)) {
        panic("a later merge was passed over, with seed {seed}")
      }
    }

    for list in lists { hash = mixed(hash, u64.wrap(list.limit.cost)) }
  }

  hash
}

fn model_checksums() -> List<u32> {
  trainer = trainer_of(server_traffic.capture(seed: 1, count: 20_000))
  [4, 16, 32].map(kibibytes => {
    saved = trainer.train(kibibytes * 1024).to_bytes()
    saved.load_le32(saved.size - 4)
  })
}
