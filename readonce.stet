// Stable views of a request in memory that its sender can still change.

pub module

// The memory that a service shares with its client. Any byte of it may change at any moment, even
// in the middle of a fetch.
pub port Memory {
  // How many bytes are shared. This mustn't shrink during a request.
  size() -> Size

  // Fills `into` with the bytes that start at `at`.
  fetch(at: Size, edit into: [u8])
}

// How much scratch space one request may use.
pub data Limits {
  // How many different bytes may be saved.
  bytes: Size = 4096,
  // How many separate ranges those may form. Ranges that touch or overlap count as one.
  ranges: Size = 64,
}

// Names a field of Limits.
pub type Limit = bytes | ranges

// A call that fails with one of these has fetched nothing and changed nothing.
pub type Error =
  // The call needs more scratch space than this limit allows.
  | out_of_scratch(Limit)

Error is Shown {
  fn text(self) -> Text {
    match self {
      :out_of_scratch(limit) => "the request needs more scratch space than Limits.{limit.name}"
    }
  }
}
