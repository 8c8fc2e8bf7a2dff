// The storage between two stages: the latest part of an endless stream of samples.
//
// A ring has one writer and any number of readers. Each reader keeps its own position in the
// stream, so a signal that splits into several paths is stored only once. The stream is silent
// before position 0, so loading silence for a reader just means starting it at a negative position.

// The sample at position `written` will go in `samples[head]`. Readers may look at the `history`
// samples before it. The rest of the ring holds a draft, which later results are still added to.
pub type Ring { samples: List<F32>, history: Size, head: Size, pub readonly written: Int }
  where head < samples.size and history <= samples.size

// Makes a ring whose readers may be up to `history` samples behind its writer.
pub fn Ring.new(history: Size, draft_size: Size = 0) -> Ring {
  require history > 0
  claim every position in -history..0 { identical(result.sample_at(position), 0.0) }

  Ring { samples: List.filled(history + draft_size, F32(0)), history, head: 0, written: 0 }
}

// Starts the stream again, with nothing but silence behind it.
pub fn Ring.clear(edit self) {
  @samples.fill(0.0)
  @head = 0
  @written = 0
}

// Returns the `count` samples from `position` on, or fewer if the ring wraps before their end.
pub fn Ring.piece(self, position: Int, count: Size) -> [F32] {
  require position + count <= @written     // Otherwise too little silence was loaded.
  require @written - position <= @history  // Otherwise the ring is too small.

  behind = @written - position
  start = if behind <= @head { @head - behind } else { @head - behind + @samples.size }
  @samples[start..].first_items(count)
}

// Fills `out` with the samples from `position` on.
pub fn Ring.read(self, position: Int, edit out: [F32]) {
  claim every i in 0..out.size { identical(out[i], @sample_at(position + i)) }

  first = @piece(position, out.size)
  out[..first.size].copy_from(first)
  if first.size < out.size {
    out[first.size..].copy_from(@samples[..out.size - first.size])
  }
}

// Appends samples to the stream.
pub fn Ring.write(edit self, samples: [F32]) {
  claim @written == old @written + samples.size
  claim every i in 0..samples.size { identical(@sample_at(old @written + i), samples[i]) }
  claim every position in @written - @history..old @written {
    identical(@sample_at(position), (old self).sample_at(position))
  }

  @edit_draft(0, samples.size, (edit piece, at) => piece.copy_from(samples[at..at + piece.size]))
  @advance(samples.size)
}

// Lends the samples from `start` to `end`, counted from the end of the stream. They come in one or
// two pieces, each with its own start.
pub fn Ring.edit_draft(edit self, start: Size, end: Size, change: fn(edit [F32], Size)) {
  require start <= end <= @samples.size

  index = @index_ahead(start)
  first = min(end - start, @samples.size - index)
  change(edit @samples[index..index + first], start)
  if start + first < end { change(edit @samples[..end - start - first], start + first) }
}

// Lends the next `count` samples in one piece. A writer whose blocks all have this size never meets
// the wrap, if the ring's size is a multiple of it.
pub fn Ring.next_block(self, count: Size) -> edit [F32] {
  require @head + count <= @samples.size

  @samples[@head..@head + count]
}

// Makes the first `count` samples of the draft part of the stream.
pub fn Ring.advance(edit self, count: Size) {
  require count <= @history

  @head = @index_ahead(count)
  @written += count
}

fn Ring.index_ahead(self, offset: Size) -> Size {
  require offset <= @samples.size

  if @head + offset < @samples.size { @head + offset } else { @head + offset - @samples.size }
}

// The sample at a position in the history.
spec fn Ring.sample_at(self, position: Int) -> F32 {
  index = @head - (@written - position)
  @samples.get(if index < 0 { index + @samples.size } else { index }) else F32.nan()
}
