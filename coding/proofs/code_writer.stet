// Why the writer's shifts and stores put each bit in its place.

part of code_writer

proof fn joins(word: u64, group: Group) {
  require group.is_tidy(), group.length < 64
  claim every k in 0..64 {
    has_bit((word <<% group.length) | group.bits, k)
      == if k < group.length { has_bit(group.bits, k) } else { has_bit(word, k - group.length) }
  }
}

proof fn stays_tidy(first: Group, second: Group) {
  require first.is_tidy(), second.is_tidy(), first.length <= 48, second.length <= 16
  claim Group {
    bits: (first.bits <<% second.length) | second.bits,
    length: first.length + second.length,
  }.is_tidy() by bits
}

proof fn splits(group: Group) {
  require group.is_tidy(), group.length > 56
  claim group.bits >> 8 >> (group.length - 8) == 0
  claim digits(group.bits, group.length)
    == digits(group.bits >> 8, group.length - 8) + digits(group.bits & 0xff, 8)

  bits.bits_of_shift_down(group.bits, 8)
}

proof fn stores_word(writer: CodeWriter, start: Size, before: [u8], after: [u8]) {
  spec shift = (8 * start - writer.bit_count) & 63

  require start + 8 <= after.size, before.size == after.size, before[..start] == after[..start]
  require 8 * start <= writer.bit_count <= 8 * start + 64
  require holds(before, start, writer.written)
  require after.load_be64(start) == writer.recent <<% shift

  claim holds(after, (writer.bit_count + 7) / 8, writer.written)

  if writer.bit_count > 8 * start {
    prove shift == 8 * start + 64 - writer.bit_count
    bits.bits_of_word(after, start)
  }
}
