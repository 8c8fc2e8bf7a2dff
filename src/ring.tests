type Small = Int where 0 <= it <= 9

test "a reader that starts early hears silence first" {
  var ring = Ring.new(4), heard = [F32(9); 4]
  ring.write([1.0, 2.0])
  ring.read(-2, edit heard)
  expect heard == [0.0, 0.0, 1.0, 2.0]
}

test "a piece stops where the ring wraps" {
  var ring = Ring.new(4)
  ring.write([1.0, 2.0, 3.0])
  ring.write([4.0, 5.0])
  expect ring.piece(2, 3) == [3.0, 4.0] and ring.piece(4, 1) == [5.0]
}

test "a ring holds the end of all that was written" (spare: Small, writes: List<Small>) {
  history = spare + 1
  var ring = Ring.new(history), stream = List.filled(history, F32(0))
  for size in writes {
    samples = List.filled_by(size % (history + 1), i => F32(stream.size + i))
    ring.write(samples)
    stream.extend(samples)

    for behind in 0..=history {
      for count in 0..=behind {
        var heard = List.filled(count, F32(-1))
        ring.read(ring.written - behind, edit heard)
        expect heard == stream.last_items(behind)[..count]
      }
    }
  }

  expect ring.written == stream.size - history
}

test "a draft is kept until it's finished, and takes nothing from the history" {
  var ring = Ring.new(2, draft_size: 2), heard = [F32(9); 2]
  for round in 0..9 {
    ring.edit_draft(0, 2, (edit piece, _) => {
      for edit sample in piece { sample += 100.0 }
    })

    ring.edit_draft(2, 3, (edit piece, _) => piece.fill(F32(round)))
    ring.advance(1)
  }

  ring.read(7, edit heard)
  expect heard == [205.0, 206.0]
}
