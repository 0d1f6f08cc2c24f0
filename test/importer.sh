#!/bin/sh
set -e
# Adds the package to a new project, as a user would, and proves a service's own claims there. That
# proves the package's claims again, without the searches that are saved in proofs/found.

. test/projects.sh
enter_new_project service tool

cat > src/main.stet <<'END'
import local/readonce { Memory, Reader, View }
import local/readonce/simulated { Client }

fn checked_size(edit reader: Reader, request: View) -> u8 {
  claim readonce.has_fetched_no_byte_twice()

  if reader.u8(request, 0) > 4 { return 0 }
  reader.u8(request, 0)
}

fn main() {
  var reader = Reader.new()
  with Memory = Client([u8(2), 9], :inverts) {
    Console.print("{checked_size(edit reader, reader.begin(0, 2))}")
  }
}
END

stet prove --thorough
