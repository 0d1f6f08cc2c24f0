// Reads a link's offset and count from a message, as one read.
//
// Each of their bytes may be a piece by itself, so view.stet's quicker way, which takes just two
// spans, won't do. This lists all of their spans, and `save_all` takes or refuses those whole.

part of readonce

fn Reader.link_numbers_in_message(edit self, record: Message, link: Link) -> (u64, u64)
    fails Error {
  claim if (old self).refusal_of_link(record, link, record.request) is some(error) {
    fails error
  } else {
    succeeds
      and @has_saved_link(old self, record, link)
      and @holds_link(record, link, result.0, result.1)
  }

  claim if fails { @is_untouched_since(old self) }
  claim has_fetched_only_link(record, link)
  claim @keeps_bytes_of(old self) and @fetched_once_since(old self)
  claim @has_fetched_all_saved_since(old self) and @has_limits_of(old self)
  claim before Memory.fetch(start, into) { (old self).may_fetch(start, into.size) }

  @check_in_request(record.request)
  offset = record.field_part(link.offset)
  count = record.field_part(link.count)

  var listed = Places.empty()
  _ = offset.list_spans(edit listed)
  _ = count.list_spans(edit listed)
  spec both = offset.positions().union(count.positions())
  proof scratch.same_places_are_judged_alike(@scratch, both, listed.positions())
  proof message_is_in_request(offset)
  proof message_is_in_request(count)
  @scratch.save_all(listed)
  (@saved_number(offset, link.offset), @saved_number(count, link.count))
}

// A field's bytes. A fixed number has none.
fn Message.field_part(self, field: Field) -> Message fails Error {
  from self
  claim if @bytes_of(field) is some(part) {
    succeeds and identical(result, part)
  } else {
    fails :out_of_bounds
  }

  claim if succeeds { result.size() <= 8 and result.request == @request }

  Message { ..self, window: field.span_in(@window) }
}

// Works out a field's number from its part of a message, which has been saved.
fn Reader.saved_number(self, part: Message, field: Field) -> u64 {
  proved require part.size() == field.size() and @scratch.has_all_saved(part)
  claim @holds_number(part, field, result) and Memory.fetch never called

  var bytes = [u8(0); 8]
  @scratch.copy_saved(part, edit bytes[..part.size()])
  match field {
    :fixed(number) => u64(number)
    :u8(_) => bytes[0]
    :le16(_) => bytes.load_le16(0)
    :le32(_) => bytes.load_le32(0)
    :le64(_) => bytes.load_le64(0)
    :be16(_) => bytes.load_be16(0)
    :be32(_) => bytes.load_be32(0)
    :be64(_) => bytes.load_be64(0)
  }
}
