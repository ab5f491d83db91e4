// Why the decoder's loops find what the plain decoding in bundle_format.stet does.

part of model

// A run has one more byte, and if that's cut short then so is any longer run.
proof fn extends_run(
  model: Model,
  wire: [u8],
  at: Int,
  position: Int,
  before: u8,
  count: Int,
  size: Int,
) {
  require position >= 0, 0 <= count < size

  spec slot = model.slot_at(position + count, before)
  spec done = model.run_from(wire, at, position, before, count)
  spec next = byte_from(model.table_in(slot, done.bytes.last() else before), wire, done.end)

  decreases size

  claim slot.describes(model.contexts)
  claim model.run_from(wire, at, position, before, count + 1)
    == Reading { bytes: done.bytes + [next.byte], end: next.end }
  claim model.run_from(wire, at, position, before, size).end >= next.end

  if size > count + 1 {
    extends_run(model, wire, at, position, before, count, size - 1)
  }
}
