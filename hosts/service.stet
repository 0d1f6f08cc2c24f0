// The demo's service as a C library, whose host provides the shared memory.

import readonce { Memory, Reader }
import ../demo/uploads { Upload }

// The host provides this. In another project it can't provide Memory, which is a package's port.
pub port Host {
  size() -> Size
  fetch(at: Size, edit into: [u8])
}

type HostMemory {}

HostMemory is Memory {
  fn size(self) -> Size { Host.size() }
  fn fetch(self, at: Size, edit into: [u8]) { Host.fetch(at, edit into) }
}

pub type Service { reader: Reader }

export fn Service.new() -> Service { Service { reader: Reader.new() } }

// Returns none if the request is refused.
export fn Service.receive(edit self, at: Int, size: Int) -> Upload? {
  with Memory = HostMemory {} {
    uploads.receive(edit @reader, @reader.begin(at, size)) catch _ { none }
  }
}
