// Stable views of a request in memory that its sender can still change.

pub module

// The memory that a service shares with its client. Any byte of it may change at any moment, even
// in the middle of a fetch.
pub port Memory {
  // How many bytes are shared. This mustn't shrink during a request.
  size() -> Size

  // Fills `into` with the bytes that start at `at`.
  fetch(at: Size, edit into: [u8])
}
