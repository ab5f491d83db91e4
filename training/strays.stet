// Finds how much of a kind's bodies is worth learning.
//
// Each position of a stray long body would take a slot from the tables and a pass over its kind's
// samples, and its noise would be counted with the bytes of real packets.

import ./bodies { Bodies }
import ./body_keys { key_of }
import ./counting { add_count }

// A kind's strays are at most 1 in so many samples, with at most so many different bodies.
const samples_per_stray = 2500
const most_strays = 8

// A stray is longer than the rest of its kind by more than this.
const margin = 32

// A body and its copies.
data Long { size: Size, key: u64, count: Size = 1 }

// Returns the size of the longest body that isn't a stray. `sample_count` covers every kind.
pub fn reach(all: Bodies, sample_count: Size) -> Size {
  claim never panics except [add_count]
  claim terminates

  longest = longest_first(all)
  var count: Size = 0, usual: Size = 0
  for rank, long in longest {
    add_count(edit count, long.count)
    if rank == most_strays or count > sample_count / samples_per_stray {
      usual = long.size
      break
    }
  }

  longest.first_where(long => long.size <= usual + margin)?.size else 0
}

// The longest different bodies, with one more of them than can be strays.
fn longest_first(all: Bodies) -> List<Long> {
  var longest = List<Long>(), shortest_wanted = 0
  for block in all.blocks {
    for number in 0..block.size() {
      body = block.body(number)
      if body.size < shortest_wanted { continue }
      key = key_of(body)
      if edit longest.first_where(long => long.key == key) is some(long) {
        add_count(edit long.count, 1)
        continue
      }

      longest.push(Long { size: body.size, key })
      longest.sort_by(long => -long.size)
      longest.truncate(most_strays + 1)
      if longest.get(most_strays) is some(last) { shortest_wanted = last.size + 1 }
    }
  }

  longest
}
