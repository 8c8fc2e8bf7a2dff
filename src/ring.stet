// The storage between two stages: the latest part of an endless stream of samples.
//
// A ring has one writer and any number of readers. Each reader keeps its own position in the
// stream, so a signal that splits into several paths is stored only once. The stream is silent
// before position 0, so loading silence for a reader just means starting it at a negative position.

// The sample at position `written` will go in `samples[head]`. Readers may look at the `history`
// samples before it. The rest of the ring holds a draft, which later results are still added to.
pub type Ring {
  samples: List<F32>,
  pub readonly history: Size,
  pub readonly head: Size,
  pub readonly written: Position,
} where head < samples.size and history <= samples.size

// A stream ends here, so that sums of positions can't overflow. With 64 channels at 192 kHz, that
// takes over 10,000 years.
pub const max_position = 1 << 62

type Position = Int where 0 <= it <= max_position

// Makes a ring whose readers may be up to `history` samples behind its writer.
pub fn Ring.new(history: Size, draft_size: Size = 0) -> Ring {
  require history > 0
  claim result.has_room(history, draft_size) and result.is_at_start()

  Ring { samples: new_buffer(history + draft_size), history, head: 0, written: 0 }
}

// Makes silent samples for the audio callback to work in. Each one is written here, because
// `List.filled` only reserves a long list of zeros, and the system would then allocate its pages
// while sound is flowing.
pub fn new_buffer(size: Int) -> List<F32> {
  require size >= 0

  List.filled_by(size, _ => F32(0))
}

// Starts the stream again, with nothing but silence behind it.
pub fn Ring.clear(edit self) {
  claim @is_sized_like(old self) and @is_at_start()

  @samples.fill(0.0)
  @head = 0
  @written = 0
}

// Returns the `count` samples from `position` on, or fewer if the ring wraps before their end.
pub fn Ring.piece(self, position: Int, count: Size) -> [F32] {
  require position + count <= @written     // Otherwise too little silence was loaded.
  require @written - position <= @history  // Otherwise the ring is too small.
  claim result.size <= count and (result.size > 0 or count == 0)
  claim every i in 0..result.size { identical(result[i], @sample_at(position + i)) }

  behind = @written - position
  start = if behind <= @head { @head - behind } else { @head - behind + @samples.size }
  @samples[start..].first_items(count)
}

// Fills `out` with the samples from `position` on.
pub fn Ring.read(self, position: Int, edit out: [F32]) {
  proved require @can_read(position, out.size)
  claim every i in 0..out.size { identical(out[i], @sample_at(position + i)) }

  first = @piece(position, out.size)
  out[..first.size].copy_from(first)
  if first.size < out.size {
    out[first.size..].copy_from(@samples[..out.size - first.size])
  }
}

// Whether the stream has these samples from `position` on, bit for bit.
pub fn Ring.holds(self, position: Int, samples: [F32]) -> Bool {
  proved require @can_read(position, samples.size)
  claim result == @has_at(position, samples)

  first = @piece(position, samples.size)
  have_same_bits(first, samples[..first.size])
    and have_same_bits(@samples[..samples.size - first.size], samples[first.size..])
}

simd fn have_same_bits(first: [F32], second: [F32]) -> Bool {
  require first.size == second.size
  claim result == every i in 0..first.size { identical(first[i], second[i]) }

  for i in 0..first.size {
    if first[i].bits() != second[i].bits() { return false }
  }

  true
}

// Appends samples to the stream.
pub fn Ring.write(edit self, samples: [F32]) {
  proved require samples.size <= @history, @written + samples.size <= max_position
  claim @has_moved_on(old self, samples.size)
  claim every i in 0..samples.size { identical(@sample_at(old @written + i), samples[i]) }
  claim every position in @written - @history..old @written {
    identical(@sample_at(position), (old self).sample_at(position))
  }

  @edit_draft(0, samples.size, (edit piece, at) => piece.copy_from(samples[at..at + piece.size]))
  @advance(samples.size)
}

// Appends `count` samples that are all the same.
pub fn Ring.write_level(edit self, level: F32, count: Size) {
  proved require count <= @history, @written + count <= max_position
  claim @has_moved_on(old self, count)
  claim every position in @written - @history..@written {
    identical(
      @sample_at(position),
      if position < old @written { (old self).sample_at(position) } else { level },
    )
  }

  @edit_draft(0, count, (edit piece, _) => piece.fill(level))
  @advance(count)
}

// Lends the samples from `start` to `end`, counted from the end of the stream. They come in one or
// two pieces, each with its own start.
pub inline fn Ring.edit_draft(edit self, start: Size, end: Size, change: fn(edit [F32], Size)) {
  require start <= end <= @samples.size

  index = @index_ahead(start)
  first = min(end - start, @samples.size - index)
  change(edit @samples[index..index + first], start)
  if start + first < end { change(edit @samples[..end - start - first], start + first) }
}

// Lends the next `count` samples in one piece. A writer whose blocks all have this size never meets
// the wrap, if the ring's size is a multiple of it.
pub fn Ring.next_block(self, count: Size) -> edit [F32] { @samples[@head..].first_items(count) }

// Makes the first `count` samples of the draft part of the stream.
pub fn Ring.advance(edit self, count: Size) {
  proved require count <= @history, @written + count <= max_position
  claim @written == old @written + count

  @head = @index_ahead(count)
  @written += count
}

fn Ring.index_ahead(self, offset: Size) -> Size {
  require offset <= @samples.size

  if @head + offset < @samples.size { @head + offset } else { @head + offset - @samples.size }
}

pub spec fn Ring.has_room(self, history: Int, draft_size: Int) -> Bool {
  @history == history and @samples.size == history + draft_size
}

pub spec fn Ring.can_read(self, position: Int, count: Int) -> Bool {
  @written - @history <= position <= @written - count
}

pub spec fn Ring.still_holds(self, position: Int) -> Bool { @written - @history <= position }

pub spec fn Ring.has_at(self, position: Int, samples: [F32]) -> Bool {
  every i in 0..samples.size { identical(samples[i], @sample_at(position + i)) }
}

pub spec fn Ring.draft_size(self) -> Int { @samples.size - @history }

pub spec fn Ring.is_sized_like(self, other: Ring) -> Bool {
  @has_room(other.history, other.draft_size())
}

// Nothing has been written, and the history and the draft are silent.
pub spec fn Ring.is_at_start(self) -> Bool {
  @head == 0
    and @written == 0
    and every position in -@history..@draft_size() { identical(@sample_at(position), 0.0) }
}

// Whether the stream has grown by `count` samples, in a ring of the same size.
pub spec fn Ring.has_moved_on(self, earlier: Ring, count: Int) -> Bool {
  @is_sized_like(earlier) and @written == earlier.written + count
}

// The sample at a position in the history or the draft.
pub spec fn Ring.sample_at(self, position: Int) -> F32 {
  index = @head + (position - @written)
  size = @samples.size
  @samples.get(if index < 0 { index + size } else if index < size { index } else { index - size })
    else F32.nan()
}
