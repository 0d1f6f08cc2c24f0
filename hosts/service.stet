// The demo's service as a C library, whose host provides the shared memory.

import readonce { Reader }
import ../demo/uploads { Upload }

pub type Service { reader: Reader }

export fn Service.new() -> Service { Service { reader: Reader.new() } }

// Returns none if the request is refused.
export fn Service.receive(edit self, at: Int, size: Int) -> Upload? {
  uploads.receive(edit @reader, @reader.begin(at, size)) catch _ { none }
}
