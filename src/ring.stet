// The storage between two stages: the latest part of an endless stream of samples.
//
// A ring has one writer and any number of readers. Each reader keeps its own position in the
// stream, so a signal that splits into several paths is stored only once. The stream is silent
// before position 0, so loading silence for a reader just means starting it at a negative position.

// The sample at position `written` will go in `samples[head]`.
pub type Ring { samples: List<F32>, head: Size, pub readonly written: Int }
  where head < samples.size

// Makes a ring whose readers may be up to `history` samples behind its writer.
pub fn Ring.new(history: Size) -> Ring {
  require history > 0

  Ring { samples: List.filled(history, F32(0)), head: 0, written: 0 }
}

// Returns the `count` samples from `position` on, or fewer if the ring wraps before their end.
pub fn Ring.piece(self, position: Int, count: Size) -> [F32] {
  require position + count <= @written          // Otherwise too little silence was loaded.
  require @written - position <= @samples.size  // Otherwise the ring is too small.

  behind = @written - position
  start = if behind <= @head { @head - behind } else { @head - behind + @samples.size }
  @samples[start..].first_items(count)
}

// Fills `out` with the samples from `position` on.
pub fn Ring.read(self, position: Int, edit out: [F32]) {
  first = @piece(position, out.size)
  out[..first.size].copy_from(first)
  if first.size < out.size {
    out[first.size..].copy_from(@samples[..out.size - first.size])
  }
}

// Appends samples to the stream.
pub fn Ring.write(edit self, samples: [F32]) {
  require samples.size <= @samples.size

  first = min(samples.size, @samples.size - @head)
  @samples[@head..@head + first].copy_from(samples[..first])
  if first < samples.size { @samples[..samples.size - first].copy_from(samples[first..]) }
  @advance(samples.size)
}

fn Ring.advance(edit self, count: Size) {
  require count <= @samples.size

  @head = @index_ahead(count)
  @written += count
}

fn Ring.index_ahead(self, offset: Size) -> Size {
  require offset <= @samples.size

  if @head + offset < @samples.size { @head + offset } else { @head + offset - @samples.size }
}
