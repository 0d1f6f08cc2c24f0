fn Packed.put(edit self, at: Size, bytes: [u8]) {
  require at <= @size and bytes.size <= @spare()

  @insert(at, bytes.size, (edit slots) => slots.copy_from(bytes))
}

fn Packed.copied(self, at: Size, count: Size) -> List<u8> {
  var bytes = List.filled(count, u8(0))
  @copy_to(at, edit bytes)
  bytes
}

fn Packed.lent(edit self, at: Size, count: Size) -> List<u8> {
  @with_slice(at, count, bytes => copy bytes)
}

test "every edit of a few bytes agrees with a plain list, wherever the hole is" {
  capacity = 7
  size = each(0..=capacity)
  plain = List.filled_by(size, index => u8(index + 1))
  hole_at = each(0..=size)
  hole_size = each(0..=capacity - size)
  slots = plain[..hole_at] + List.filled(hole_size, u8(0)) + plain[hole_at..]
  start = Packed {
    slots: slots + List.filled(capacity - slots.size, u8(0)),
    size,
    hole_at,
    hole_size,
  }

  for at in 0..=size {
    for count in 0..=capacity - size {
      added = List.filled_by(count, index => u8(100 + index))
      var grown = copy start
      grown.put(at, added)
      expect grown.copied(0, grown.size) == plain[..at] + added + plain[at..]
    }

    for count in 0..=size - at {
      var shrunk = copy start, sliced = copy start
      shrunk.remove(at, count)
      expect shrunk.copied(0, shrunk.size) == plain[..at] + plain[at + count..]
      expect start.copied(at, count) == plain[at..at + count]
      expect sliced.lent(at, count) == plain[at..at + count]
      expect sliced.copied(0, sliced.size) == plain
    }
  }
}

// Sixty-four bytes, with a hole after the first nine.
fn with_hole() -> Packed {
  var packed = Packed.new(128)
  packed.put(0, List.filled_by(63, index => u8(index)))
  packed.put(8, [99])
  packed
}

test "edits at the end leave the hole where it is, and so does removing nothing" {
  var packed = with_hole()
  packed.put(64, "abcd")
  packed.remove(60, 8)
  packed.remove(0, 0)
  expect packed.hole_at == 9 and packed.hole_size > 0
}

test "slices that overlap don't pass the hole back and forth" {
  var packed = with_hole()
  expect packed.lent(6, 4) == [6, 7, 99, 8] and packed.lent(8, 4) == [99, 8, 9, 10]

  slots = copy packed.slots
  expect packed.lent(6, 4) == [6, 7, 99, 8] and packed.lent(8, 4) == [99, 8, 9, 10]
  expect packed.hole_at == 12 and packed.hole_size > 0 and packed.slots == slots
}
