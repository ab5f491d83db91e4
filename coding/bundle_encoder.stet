// Encodes a bundle.

part of model

// Like `encode`, for a packet whose second and later messages begin at `starts`. Those have to rise
// strictly, and lie after the kind and inside the packet.
pub fn Model.encode_bundle(self, packet: [u8], starts: [Int], edit output: [u8]) -> Size
    fails InvalidStarts {
  require output.size > packet.size
  claim succeeds == are_valid(starts, @kind_offset, packet.size)
  claim if fails { output == old output }
  claim never allocates
  claim never panics
  claim terminates

  check_starts(starts, @kind_offset, packet.size)
  @encode(packet, edit output)
}
