// A list of bytes in a fixed space, where an insertion or a removal is quick if it's at the end, or
// near the last one that wasn't. It's a gap buffer, whose free space is split between a hole that
// follows the edits and the slots after the last byte.

// `slots` has the first `hole_at` bytes, then `hole_size` free slots, and then the other bytes.
pub type Packed { slots: List<u8>, pub readonly size: Size, hole_at: Size, hole_size: Size }
  where hole_at <= size and size + hole_size <= slots.size

pub fn Packed.new(capacity: Size) -> Packed {
  Packed { slots: List.filled(capacity, u8(0)), size: 0, hole_at: 0, hole_size: 0 }
}

pub fn Packed.clear(edit self) {
  @size = 0
  @hole_at = 0
  @hole_size = 0
}

// How many more bytes there's room for.
pub fn Packed.spare(self) -> Size { @slots.size - @size }

// Inserts `count` bytes at index `at`, and has `fill` write them.
pub inline fn Packed.insert(edit self, at: Size, count: Size, fill: fn(edit [u8])) {
  proved require at <= @size and count <= @spare()

  var slot = at + @hole_size
  if at < @size or count > @spare() - @hole_size {
    @open_hole(at, count)
    slot = at
    @hole_at += count
    @hole_size -= count
  }

  @size += count
  fill(edit @slots[slot..slot + count])
}

// Removes the `count` bytes at index `at`.
pub inline fn Packed.remove(edit self, at: Size, count: Size) {
  proved require at + count <= @size

  if count == 0 { return }
  if at + count < @size or at < @hole_at {
    @move_hole(@hole_at.clamp(at, at + count))
    @hole_at = at
    @hole_size += count
  }

  @size -= count
}

// Lends the `count` bytes at index `at` to `use`, as one slice.
pub inline fn Packed.with_slice<R: Owned, E>(
  edit self,
  at: Size,
  count: Size,
  use: fn([u8]) -> R fails E,
) -> R {
  proved require at + count <= @size

  // The hole only ever goes up from here, or two slices that overlap could pass it back and forth.
  if at < @hole_at < at + count { @move_hole(at + count) }
  slot = if at < @hole_at { at } else { at + @hole_size }
  use(@slots[slot..slot + count])
}

// Fills `out` with the bytes from index `at` on.
pub inline fn Packed.copy_to(self, at: Size, edit out: [u8]) {
  proved require at + out.size <= @size

  below = (@hole_at - at).clamp(0, out.size)
  if below > 0 { out[..below].copy_from(@slots[at..at + below]) }
  out[below..].copy_from(@slots[at + below + @hole_size..at + out.size + @hole_size])
}

// Puts a hole of at least `count` slots before index `at`.
fn Packed.open_hole(edit self, at: Size, count: Size) {
  proved require at <= @size and count <= @spare()

  @move_hole(at)
  if @hole_size >= count { return }

  // Widening moves all of the bytes above. Taking half of what's left makes that rare, even if the
  // list is growing at its end too.
  wider = count + (@spare() - count) / 2
  @slots.copy_items(at + @hole_size, at + wider, @size - at)
  @hole_size = wider
}

// Puts the hole before index `at`, by moving the bytes between to its other side.
fn Packed.move_hole(edit self, at: Size) {
  proved require at <= @size

  if @hole_size > 0 {
    if at < @hole_at { @slots.copy_items(at, at + @hole_size, @hole_at - at) }
    if at > @hole_at {
      @slots.copy_items(@hole_at + @hole_size, @hole_at, at - @hole_at)
    }
  }

  @hole_at = at
}
