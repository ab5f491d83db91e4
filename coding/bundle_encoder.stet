// Encodes a bundle.

part of model

// Whether the starts keep the rules, for a packet that this model codes.
pub spec fn Model.accepts(self, packet: [u8], starts: [Int]) -> Bool {
  are_valid(starts, @kind_offset, packet.size)
}

// Like `encode`, for a packet whose second and later messages begin at `starts`. Those have to rise
// strictly, and lie after the kind and inside the packet. The result is never more than `encode`'s.
pub fn Model.encode_bundle(self, packet: [u8], starts: [Int], edit output: [u8]) -> Size
    fails InvalidStarts {
  require output.size > packet.size
  claim succeeds == @accepts(packet, starts)
  claim if fails { output == old output }
  claim if succeeds { 1 <= result <= @encoded_size(packet) <= packet.size + 1 }
  claim if succeeds {
    if @should_bundle(packet, starts) {
      @is_bundling(packet, starts, output[..result])
    } else {
      @is_encoding(packet, output[..result])
    }
  }

  // An untagged packet can't be taken for a tagged one.
  claim if succeeds and @tag is none { output[0] is not 1..=63 } by {
    if @should_bundle(packet, starts) { unbundles_back(self, packet, starts, output[..result]) }
  }

  claim never allocates
  claim never panics
  claim terminates

  check_starts(starts, @kind_offset, packet.size)
  if starts.is_empty() or not @uses_starts() { return @encode(packet, edit output) }

  // Starts can be wrong, or cost more than they save, so both forms are tried. The bundled one
  // usually wins, so it's written last. As in `encode`, a short output needs a stand-in.
  encoded_size = @encode(packet, edit output)
  form_at = @tag_size()
  plain_size = if output[0] == stored_marker { encoded_size } else { encoded_size - form_at }
  var size = 0
  if output.size - form_at >= 8 {
    size = @write_bundle(packet, starts, edit output[form_at..])
    if size >= plain_size { return @encode(packet, edit output) }
  } else {
    var word = [u8(0); 8]
    size = @write_bundle(packet, starts, edit word)
    if size >= plain_size { return encoded_size }
    output[form_at..form_at + size].copy_from(word[..size])
  }

  if @tag is some(tag) { output[0] = tag }
  form_at + size
}

// Like write_codes, for the bundled form.
simd fn Model.write_bundle(self, packet: [u8], starts: [Int], edit output: [u8]) -> Int {
  require @uses_starts(), not starts.is_empty(), output.size >= 8
  proved require are_valid(starts, @kind_offset, packet.size)
  spec bundled = @bundled_bits(packet, starts)
  claim result >= 1
  claim result == (bundled.size + 7) / 8
  claim if result <= output.size { holds(output, result, bundled) }
  claim never panics

  var writer = CodeWriter.new(bundled_marker_length)
  header = packet[..@kind_offset]
  @write_header(header, edit writer, edit output)

  before_kind = header.last() else 0
  for number in 0..starts.size + 1 {
    invariant writer.written + @messages_bits(packet, starts, number) == bundled
    invariant writer.bit_count <= 2 + 32 * @edge(packet, starts, number)
    invariant writer.has_begun(output) and (number == 0 or writer.has_stored(output))

    message = message_at(packet, starts, @kind_offset, number)
    @write_message(before_kind, message, edit writer, edit output)
  }

  writer.byte_count()
}

inline fn Model.write_message(
  self,
  before_kind: u8,
  message: [u8],
  edit writer: CodeWriter,
  edit output: [u8],
) {
  require @uses_starts(), not message.is_empty(), output.size >= 8
  proved require writer.has_begun(output), writer.bit_count + 32 * message.size <= most_bits
  claim writer.written == old writer.written + @message_bits(before_kind, message)
  claim writer.has_stored(output)
  claim never panics

  proof finds_table(self, @kind_offset, 0, before_kind)
  @write_byte(@slots[@kind_offset], before_kind, message[0], edit writer, edit output)
  @write_size(message[0], message.size - 1, edit writer, edit output)
  @write_body(message, edit writer, edit output)
}

inline fn Model.write_size(self, kind: u8, size: Size, edit writer: CodeWriter, edit output: [u8]) {
  require @uses_starts(), output.size >= 8
  proved require writer.has_begun(output), writer.bit_count + 16 + 16 * size <= most_bits
  claim writer.written == old writer.written + @size_bits(kind, size)
  claim writer.has_stored(output)
  claim never panics

  proof finds_size_table(self, kind)
  var left: Size = size
  loop {
    invariant writer.written + @size_bits(kind, left) == old writer.written + @size_bits(kind, size)
    decreases left

    part = u8(min(left, full_part))
    @write_byte(@size_slot(), kind, part -% @usual_sizes[kind], edit writer, edit output)
    if part < full_part { return }
    left -= full_part
  }
}
