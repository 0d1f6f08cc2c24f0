// Sends an upload from a client that changes each byte as soon as the service has fetched it.

import readonce { Limits, Memory, Reader }
import readonce/simulated { Client }
import ./uploads

// This is the bug that the package prevents: the size that's used isn't the one that was checked.
fn careless_name_size() -> u8 {
  var size = [u8(0)]
  Memory.fetch(uploads.name_size_at, edit size)
  if size[0] > uploads.max_name_size { fail uploads.NameTooLong {} }
  Memory.fetch(uploads.name_size_at, edit size)
  size[0]
}

fn serve(request: [u8], limits: Limits) {
  var client = Client(request, :inverts), reader = Reader.new(limits)
  outcome = with Memory = edit client {
    describe(uploads.receive(edit reader, reader.begin(0, request.size))) catch e { "Refused: {e}" }
  }

  Console.print("  {outcome}.")
  Console.print(
    "  It fetched {client.bytes_fetched()} of {request.size} bytes, "
      + "and {client.bytes_fetched_again()} of them twice."
  )
}

fn describe(upload: uploads.Upload) -> Text {
  "Received {upload.name.utf8_lossy()}, of {upload.size} bytes with checksum {upload.checksum}"
}

fn main() {
  request = uploads.encode(7, "notes.txt", List.filled(100_000, u8(1)))

  Console.print("Reading the shared memory directly:")
  size = with Memory = Client(request, :inverts) { careless_name_size() }
  Console.print("  The name's size passed a limit of {uploads.max_name_size}, and then was {size}.")

  Console.print("Through a Reader with 64 bytes of scratch space:")
  serve(request, Limits { bytes: 64 })

  Console.print("Through a Reader with only 12:")
  serve(request, Limits { bytes: 12 })
}
