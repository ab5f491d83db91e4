// Times a model on a pool of a server's packets, one to a call.

import crc
import packetcode { Model }

import ../support/bundle { Bundle }
import ./server_traffic { max_packet_size }

// The sizes and times are totals for all the rounds. The checksum is of the encoded pool.
pub data Measurement {
  encoded_size: Int,
  decoded_size: Int,
  encoding: Duration,
  decoding: Duration,
  checksum: u32,
}

// `encode` writes to its output, and returns the size.
pub fn measure(
  model: Model,
  pool: [Bundle],
  rounds: Size,
  encode: fn(Bundle, edit [u8]) -> Size,
) -> Measurement {
  var wire = [u8(0); max_packet_size + 1], received = [u8(0); max_packet_size], checksum = u32(0)
  var datagrams = List<List<u8>>()
  for sent in pool {
    datagram = copy wire[..encode(sent, edit wire)]
    if received[..model.decode(datagram, edit received)] != sent.packet {
      panic("a packet changed")
    }

    checksum = crc.crc32(checksum, datagram)
    datagrams.push(datagram)
  }

  var encoded_size = 0, decoded_size = 0
  start = Clock.monotonic()
  for _ in 0..rounds {
    for sent in pool { encoded_size += encode(sent, edit wire) }
  }

  middle = Clock.monotonic()
  for _ in 0..rounds {
    for datagram in datagrams { decoded_size += model.decode(datagram, edit received) }
  }

  end = Clock.monotonic()
  Measurement {
    encoded_size,
    decoded_size,
    encoding: middle - start,
    decoding: end - middle,
    checksum,
  }
}
