// A small service that takes uploads from shared memory. A request begins with this header, and its
// name and contents may be anywhere in it, even on top of each other.
//
//   0   le32  the request's id
//   4   le16  the name's offset
//   6   u8    the name's size, at most 16
//   7   u8    reserved
//   8   le32  the contents' offset
//   12  le32  the contents' size

import readonce { Link, Reader, View }

pub const header_size = 16
pub const name_size_at = 6
pub const max_name_size = 16

const name_link = Link { offset: :le16(4), count: :u8(name_size_at) }
const contents_link = Link { offset: :le32(8), count: :le32(12) }

pub data Upload { id: u32, name: List<u8>, size: Size, checksum: u32 }
pub data NameTooLong {}

NameTooLong is Shown {
  fn text(self) -> Text { "the name is longer than {max_name_size} bytes" }
}

pub fn receive(edit reader: Reader, request: View) -> Upload {
  header = request.part(0, header_size)
  id = reader.le32(header, 0)

  // The name's size is read here to check it, and again by `follow`. Both get the same value.
  if reader.u8(header, name_size_at) > max_name_size { fail NameTooLong {} }
  name = reader.with_bytes(reader.follow(header, name_link, request), bytes => copy bytes)

  // The contents come last, since what's streamed can't be read afterward.
  contents = reader.follow(header, contents_link, request)
  var buffer = [u8(0); 4096], checksum = u32(0)
  reader.stream(contents, edit buffer, chunk => {
    for byte in chunk { checksum = checksum +% byte }
  })

  Upload { id, name, size: contents.size(), checksum }
}

// A name or some contents are too large for their size to be written in the header.
pub data DoesNotFit {}

// Builds a request, as an honest client would.
pub fn encode(id: u32, name: [u8], contents: [u8]) -> List<u8> {
  name_size = u8.of(name.size) else fail DoesNotFit {}
  contents_size = u32.of(contents.size) else fail DoesNotFit {}

  var request = List<u8>()
  request.put_le32(id)
  request.put_le16(header_size)
  request.extend([name_size, 0])
  request.put_le32(u32(header_size + name.size))
  request.put_le32(contents_size)
  concat([request, name, contents])
}
