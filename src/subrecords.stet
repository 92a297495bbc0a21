// A data buffer holds a file's bytes in subrecords, each behind a header of one byte (RFC 5024,
// section 7).
import ./abort { Abort }
import ./commands { BufferSize }
import ./fields

const end_of_record = 0x80
const compressed = 0x40
const max_count = 0x3f

// The bytes of these subrecords, without their headers. A header's low six bits are its count.
pub spec fn carried(subrecords: [u8]) -> [u8] {
  header = subrecords.first() else return []
  end = 1 + header % 64
  if end > subrecords.size { [] } else { subrecords[1..end] + carried(subrecords[end..]) }
}

// Returns the bytes that these subrecords carry. An unstructured file or a text file is a single
// record, so the flag for the end of one says nothing that End File doesn't.
pub fn unpack(subrecords: [u8]) -> List<u8> fails Abort {
  claim if succeeds { result == carried(subrecords) }

  var content = List<u8>(), rest = subrecords
  while rest.first() is some(header) {
    if (header & compressed) != 0 {
      fail Abort { code: :violation, detail: "buffer compression wasn't agreed" }
    }

    end = 1 + Int(header & max_count)
    if end > rest.size { fail fields.invalid("a subrecord runs past its buffer") }
    content.extend(rest[1..end])
    rest = rest[end..]
  }

  content
}

// Splits a whole file into the subrecords for each of its data buffers.
pub fn pack(content: [u8], buffer_size: BufferSize) -> List<List<u8>> {
  // The command's own letter takes one byte of the buffer.
  subrecords_per_buffer = (buffer_size - 1) / (1 + max_count)
  var buffers = List<List<u8>>(), left = content.size
  for part in content.chunks(subrecords_per_buffer * max_count) {
    var buffer = List<u8>()
    for piece in part.chunks(max_count) {
      left -= piece.size
      buffer.push(u8(piece.size) | (if left == 0 { end_of_record } else { 0 }))
      buffer.extend(piece)
    }

    buffers.push(buffer)
  }

  buffers
}

expect pack("abc", 128) == [[0x83, 'a', 'b', 'c']]
expect unpack([0x02, 'a', 'b', 0x00, 0x81, 'c']) == "abc".bytes
expect unpack([0x03, 'a', 'b']) fails Abort { code: :invalid_data, .. }
expect unpack([0x45, 'a']) fails Abort { code: :violation, .. }

test "what's packed fits its buffers, and unpacks as it was" (size: u16, buffer_size: BufferSize) {
  content = List.filled_by(Int(size), index => u8.wrap(index * 7))
  buffers = pack(content, buffer_size)
  expect buffers.all(buffer => 1 + buffer.size <= buffer_size)
  expect buffers.flat_map(buffer => unpack(buffer)) == content
}
