fn Packed.put(edit self, at: Size, bytes: [u8]) {
  @insert(at, bytes.size, (edit slots) => slots.copy_from(bytes))
}

fn Packed.copied(self, at: Size, count: Size) -> List<u8> {
  var bytes = List.filled(count, u8(0))
  @copy_to(at, edit bytes)
  bytes
}

fn Packed.lent(edit self, at: Size, count: Size) -> List<u8> {
  @with_slice(at, count, bytes => copy bytes)
}

test "every edit of a few bytes agrees with a plain list, wherever the hole is" {
  capacity = 7
  size = each(0..=capacity)
  plain = List.filled_by(size, index => u8(index + 1))
  hole_at = each(0..=size)
  hole_size = each(0..=capacity - size)
  slots = plain[..hole_at] + List.filled(hole_size, u8(0)) + plain[hole_at..]
  start = Packed {
    slots: slots + List.filled(capacity - slots.size, u8(0)),
    size,
    hole_at,
    hole_size,
  }

  for at in 0..=size {
    for count in 0..=capacity - size {
      added = List.filled_by(count, index => u8(100 + index))
      var grown = copy start
      grown.put(at, added)
      expect grown.copied(0, grown.size) == plain[..at] + added + plain[at..]
    }

    for count in 0..=size - at {
      var shrunk = copy start, sliced = copy start
      shrunk.remove(at, count)
      expect shrunk.copied(0, shrunk.size) == plain[..at] + plain[at + count..]
      expect start.copied(at, count) == plain[at..at + count]
      expect sliced.lent(at, count) == plain[at..at + count]
      expect sliced.copied(0, sliced.size) == plain
    }
  }
}

test "edits at the end leave the hole where it is, and so does removing nothing" {
  var packed = Packed.new(32)
  packed.put(0, "ad")
  packed.put(1, "bc")
  packed.put(4, "efgh")
  packed.remove(6, 2)
  packed.remove(0, 0)
  expect packed.hole_at == 3 and packed.copied(0, 6) == "abcdef".bytes
}

test "slices that overlap don't pass the hole back and forth" {
  var packed = Packed.new(32)
  packed.put(0, "abcdfghij")
  packed.put(4, "e")
  expect packed.lent(0, 6) == "abcdef".bytes and packed.lent(4, 6) == "efghij".bytes

  slots = copy packed.slots
  expect packed.lent(0, 6) == "abcdef".bytes and packed.lent(4, 6) == "efghij".bytes
  expect packed.hole_at == 10 and packed.slots == slots
}
