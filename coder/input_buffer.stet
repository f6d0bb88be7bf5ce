// Holds the part of a stream that a reader may still need, and the reader's place in it.

pub type InputBuffer {
  pub readonly bytes: List<u8> = [],

  // The next byte to read is `bytes[used]`, which is `offset` bytes into the stream.
  used: Size = 0,
  pub readonly offset: Int = 0,

  // The size of the frame that ends there, if that's being kept for `go_back`, and otherwise 0.
  pub readonly last_size: Size = 0,
} where last_size <= used <= bytes.size, used <= offset

pub fn InputBuffer.new() -> InputBuffer { InputBuffer {} }

pub inline fn InputBuffer.unread(self) -> [u8] { @bytes[@used..] }

// Adds the next piece of the stream, and may drop what came before the last frame.
pub inline fn InputBuffer.push(edit self, piece: [u8]) {
  // Waiting until half can go keeps the total of these moves in proportion to the stream.
  spent = @used - @last_size
  if spent >= @bytes.size - spent {
    @used -= spent
    @bytes.remove_range(0, spent)
  }

  @bytes.extend(piece)
}

// Moves past bytes that won't be needed again.
pub inline fn InputBuffer.skip(edit self, count: Size) {
  require count <= @unread().size

  @offset = @offset.checked_add(count) else stream_is_too_long()
  @used += count
  @last_size = 0
}

// Moves past a frame, and keeps it until the next move.
pub inline fn InputBuffer.pass_frame(edit self, size: Size) {
  require size <= @unread().size

  @skip(size)
  @last_size = size
}

pub inline fn InputBuffer.forget_last_frame(edit self) { @last_size = 0 }

// Moves back to the start of the last frame, if that has been kept.
pub inline fn InputBuffer.go_back(edit self) {
  (@used, @offset, @last_size) = (@used - @last_size, @offset - @last_size, 0)
}

pub fn stream_is_too_long() -> never { panic("a stream is shorter than 2^63 bytes") }

// How many bytes it has been given.
pub spec fn InputBuffer.end(self) -> Int { @offset + @unread().size }

// Whether the bytes that it has are this stream's.
pub spec fn InputBuffer.holds(self, stream: [u8]) -> Bool {
  @end() <= stream.size and @bytes == stream[@offset - @used..@end()]
}
