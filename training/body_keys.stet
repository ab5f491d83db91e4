// Says which bodies are the same but for a sequence number, by giving those the same key.

import splitmix

// The bytes that a copy shares with its original. A sequence number may be at either end.
pub inline fn shared_part(body: [u8]) -> [u8] {
  margin = min(body.size / 4, 8)
  body[margin..body.size - margin]
}

// A body and its copies have the same key. Every sample is hashed, and xxh took longer.
pub inline fn key_of(body: [u8]) -> u64 {
  shared = shared_part(body)
  var key = u64(body.size)
  for at in 0..shared.size - 8 by 8 {
    key = key *% splitmix.increment +% splitmix.mix(shared.load_le64(at))
  }

  splitmix.mix(key *% splitmix.increment +% shared.last_items(8).load_le64_padded())
}
