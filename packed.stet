// A list of bytes in a fixed space, where an insertion or a removal is quick if it's at the end, or
// near the last one that wasn't. Its free space is split between a hole that follows the edits and
// the slots after the last byte.

// Widening the hole moves about this many bytes for each slot that it gains. A wider hole would
// need that less often, but bytes that cross a narrow one land where the cache already is.
const moves_per_slot = 16

// `slots` has the first `hole_at` bytes, then `hole_size` free slots, and then the other bytes.
pub type Packed { slots: List<u8>, pub readonly size: Size, hole_at: Size, hole_size: Size }
  where hole_at <= size and size + hole_size <= slots.size

pub fn Packed.new(capacity: Size) -> Packed {
  claim result.size == 0 and result.capacity() == capacity

  Packed { slots: List.filled(capacity, u8(0)), size: 0, hole_at: 0, hole_size: 0 }
}

pub fn Packed.clear(edit self) {
  claim @size == 0 and @capacity() == (old self).capacity()

  @size = 0
  @hole_at = 0
  @hole_size = 0
}

// How many more bytes there's room for.
pub fn Packed.spare(self) -> Size { @slots.size - @size }

// Inserts `count` bytes at index `at`, and has `fill` write them.
pub inline fn Packed.insert(edit self, at: Size, count: Size, fill: fn(edit [u8])) {
  proved require at <= @size and count <= @spare()
  claim @has_inserted(old self, at, count)

  var slot = @size + @hole_size
  if at == @size and slot + count <= @slots.size {
    @size += count
  } else {
    @insert_in_hole(at, count)
    slot = at
  }

  fill(edit @slots[slot..slot + count])
}

// Removes the `count` bytes at index `at`.
pub inline fn Packed.remove(edit self, at: Size, count: Size) {
  require at + count <= @size
  claim (old self).has_inserted(self, at, count)

  if at + count == @size and at >= @hole_at {
    @size = at
  } else if count > 0 {
    @move_hole(@hole_at.clamp(at, at + count))
    @hole_at = at
    @hole_size += count
    @size -= count
  }
}

// Lends the `count` bytes at index `at` to `use`, as one slice.
pub inline fn Packed.with_slice<R: Owned, E>(
  edit self,
  at: Size,
  count: Size,
  use: fn([u8]) -> R fails E,
) -> R {
  proved require at + count <= @size
  claim @has_bytes_of(old self)

  slot = @bring_together(at, count)
  use(@slots[slot..slot + count])
}

// Fills `out` with the bytes from index `at` on.
pub inline fn Packed.copy_to(self, at: Size, edit out: [u8]) {
  proved require at + out.size <= @size
  claim out == @items()[at..at + out.size]

  below = (@hole_at - at).clamp(0, out.size)
  if below > 0 { out[..below].copy_from(@slots[at..at + below]) }
  out[below..].copy_from(@slots[at + below + @hole_size..at + out.size + @hole_size])
}

// Moves the hole out from among the `count` bytes at index `at`, and returns their first slot.
inline fn Packed.bring_together(edit self, at: Size, count: Size) -> Size {
  proved require at + count <= @size
  claim @has_bytes_of(old self) and result + count <= @slots.size
  claim @slots[result..result + count] == @items()[at..at + count]

  // Most requests never open a hole, and this keeps their reads quick.
  if @hole_size == 0 { return at }
  if at >= @hole_at { return at + @hole_size }

  // The hole only goes up from here, or two slices that overlap could pass it back and forth.
  if at + count > @hole_at { @move_hole(at + count) }
  at
}

// Inserts `count` bytes at index `at`, which is then their first slot too.
fn Packed.insert_in_hole(edit self, at: Size, count: Size) {
  require at <= @size and count <= @spare()
  claim @size == old @size + count and @hole_at == at + count and @slots.size == old @slots.size
  claim @has_inserted(old self, at, count)

  @move_hole(at)
  if at == @size {
    // The end has run out of slots, so it gets the rest of the hole's.
    @hole_size = count
  } else if @hole_size < count {
    // Widening moves all of the bytes above, so it adds room in proportion to them. It leaves half
    // of the free slots at the end, where the list may be growing too.
    wider = count + min((@size - at) / moves_per_slot, (@spare() - count) / 2)
    @slots.copy_items(at + @hole_size, at + wider, @size - at)
    @hole_size = wider
  }

  @hole_at += count
  @hole_size -= count
  @size += count
}

// Puts the hole before index `at`, by moving the bytes between to its other side.
fn Packed.move_hole(edit self, at: Size) {
  require at <= @size
  claim @hole_at == at and @hole_size == old @hole_size and @size == old @size
  claim @slots.size == old @slots.size
  claim @has_bytes_of(old self)

  if @hole_size > 0 {
    if at < @hole_at { @slots.copy_items(at, at + @hole_size, @hole_at - at) }
    if at > @hole_at {
      @slots.copy_items(@hole_at + @hole_size, @hole_at, at - @hole_at)
    }
  }

  @hole_at = at
}

// These definitions are for claims, and are never compiled.

pub spec fn Packed.capacity(self) -> Int { @slots.size }

pub spec fn Packed.items(self) -> [u8] {
  opaque

  claim result.size == @size

  @slots[..@hole_at] + @slots[@hole_at + @hole_size..@size + @hole_size]
}

pub spec fn Packed.has_bytes_of(self, other: Packed) -> Bool {
  @size == other.size and @capacity() == other.capacity() and @items() == other.items()
}

// Whether this is a shorter list, with any `count` bytes inserted at index `at`.
pub spec fn Packed.has_inserted(self, shorter: Packed, at: Size, count: Size) -> Bool {
  @size == shorter.size + count
    and @capacity() == shorter.capacity()
    and every index in 0..shorter.size {
      @items()[if index < at { index } else { index + count }] == shorter.items()[index]
    }
}
