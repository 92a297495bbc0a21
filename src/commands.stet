// The commands of OFTP2, and their layout in an exchange buffer (RFC 5024, section 5.3).
import ./abort { Abort }
import ./fields { Reader }

pub const protocol_level = 5  // This stands for revision 2.0.
pub const ready_message = "IODETTE FTP READY \r"

// An Odette identification code.
pub type Code = Text where it.size <= 25

pub type Password = Text where it.size <= 8
pub type BufferSize = Int where 128 <= it <= 99_999
pub type Credit = Int where 1 <= it <= 999

// Which way one side is willing to move files. Receipts always go both ways.
pub table Direction | letter: Str | mirror: Direction {
  send_only         | "S"         | :receive_only
  receive_only      | "R"         | :send_only
  both              | "B"         | :both
}

pub data SessionStart {
  code: Code,
  password: Password,
  buffer_size: BufferSize,
  direction: Direction,
  can_restart: Bool,
  credit: Credit,
}

pub type FileName = Text where it.size <= 26
pub type DateStamp = Int where 0 <= it <= 9999_99_99     // CCYYMMDD
pub type TimeStamp = Int where 0 <= it <= 99_99_99_9999  // HHMMSS, and a counter

// Tells a file from all the others that one sender has for one receiver.
pub data FileId { name: FileName, date: DateStamp, time: TimeStamp }
pub FileId is Ordered

pub table Format | letter: Str {
  fixed          | "F"
  variable       | "V"
  unstructured   | "U"
  text           | "T"
}

// A file's size and its restart position are counted in blocks of this many bytes.
pub const block_size = 1024

// A restart position has 17 digits, which is more than a Size holds.
pub type Position = Int where it >= 0

pub data FileStart {
  id: FileId,
  destination: Code,
  origin: Code,
  format: Format = :unstructured,
  blocks: Size,           // This is only an estimate.
  restart: Position = 0,  // The latest position that the sender is willing to start from.
  is_encrypted: Bool = false,
  is_signed: Bool = false,
  is_compressed: Bool = false,
  is_enveloped: Bool = false,
  wants_signed_receipt: Bool = false,
  description: Text = "",
}

// A receipt goes back the way that its file came, so its destination is the file's origin.
pub data Receipt { id: FileId, destination: Code, origin: Code }

pub type Command =
  | start_session(SessionStart)                             // SSID
  | end_session(code: Int, detail: Text)                    // ESID
  | change_direction                                        // CD
  | start_file(FileStart)                                   // SFID
  | accept_start(position: Int)                             // SFPA
  | refuse_start(code: Int, may_retry: Bool, detail: Text)  // SFNA
  | subrecords(List<u8>)                                    // DATA
  | set_credit                                              // CDT
  | end_file(size: Int)                                     // EFID
  | accept_end(wants_turn: Bool)                            // EFPA
  | refuse_end(code: Int, detail: Text)                     // EFNA
  | receipt(Receipt)                                        // EERP
  | negative_receipt(Receipt, code: Int, detail: Text)      // NERP
  | ready_to_receive                                        // RTR

pub fn encode(command: Command) -> List<u8> {
  match command {
    :start_session(start) => encode_session_start(start)
    :end_session(code, detail) => {
      concat(["F", fields.number(code, 2), fields.counted_text(detail), "\r"])
    }
    :change_direction => ['R']
    :start_file(start) => encode_file_start(start)
    :accept_start(position) => concat(["2", fields.number(position, 17)])
    :refuse_start(code, may_retry, detail) => {
      concat(["3", fields.number(code, 2), fields.flag(may_retry), fields.counted_text(detail)])
    }
    :subrecords(bytes) => concat(["D", bytes])
    :set_credit => copy "C  ".bytes
    :end_file(size) => concat(["T", fields.number(0, 17), fields.number(size, 17)])
    :accept_end(wants_turn) => concat(["4", fields.flag(wants_turn)])
    :refuse_end(code, detail) => concat(["5", fields.number(code, 2), fields.counted_text(detail)])
    :receipt(receipt) => encode_receipt(receipt)
    :negative_receipt(receipt, code, detail) => encode_negative_receipt(receipt, code, detail)
    :ready_to_receive => ['P']
  }
}

pub fn decode(buffer: [u8]) -> Command fails Abort {
  var reader = Reader { rest: buffer }
  command: Command = match reader.byte() {
    'X' => :start_session(read_session_start(edit reader))
    'F' => read_session_end(edit reader)
    'R' => :change_direction
    'H' => :start_file(read_file_start(edit reader))
    '2' => :accept_start(reader.number(17))
    '3' => :refuse_start(reader.number(2), reader.flag(), reader.counted_text())
    'D' => :subrecords(reader.bytes(reader.rest.size))
    'C' => {
      reader.skip(2)
      :set_credit
    }
    'T' => {
      _ = reader.number(17)  // Only the formats that we refuse have a count of records.
      :end_file(reader.number(17))
    }
    '4' => :accept_end(reader.flag())
    '5' => :refuse_end(reader.number(2), reader.counted_text())
    'E' => :receipt(read_receipt(edit reader))
    'N' => read_negative_receipt(edit reader)
    'P' => :ready_to_receive
    'I' | 'J' | 'A' | 'S' => fail Abort { code: :violation, detail: "that command isn't in use" }
    else => fail Abort { code: :unknown_command, detail: "that isn't a command" }
  }

  reader.finish()
  command
}

// ## Sessions

fn encode_session_start(start: SessionStart) -> List<u8> {
  concat([
    "X{protocol_level}",
    fields.text(start.code, 25),
    fields.text(start.password, 8),
    fields.number(start.buffer_size, 5),
    start.direction.letter,
    "N",  // buffer compression
    fields.flag(start.can_restart),
    "N",  // special logic
    fields.number(start.credit, 3),
    "N",  // secure authentication
    fields.text("", 12),
    "\r",
  ])
}

fn read_session_start(edit reader: Reader) -> SessionStart {
  // Earlier revisions lay out their commands differently.
  if reader.number(1) < protocol_level {
    fail Abort { code: :incompatible, detail: "only OFTP 2.0 is spoken here" }
  }

  code = reader.text(25)
  password = reader.text(8)
  buffer_size = BufferSize.of(reader.number(5)) else fail fields.invalid("the buffer is too small")
  letter = reader.text(1)
  direction = Direction.all.first_where(each => each.letter == letter)
    else fail fields.invalid("the direction isn't S, R or B")
  _ = reader.flag()  // An offer of buffer compression, which our answer declines.
  can_restart = reader.flag()
  _ = reader.flag()  // The same for special logic.
  credit = Credit.of(reader.number(3)) else fail fields.invalid("the credit is zero")

  // This one isn't negotiated: both sides have to say the same.
  if reader.flag() {
    fail Abort { code: :no_authentication, detail: "secure authentication isn't supported" }
  }

  reader.skip(12)
  reader.carriage_return()
  SessionStart { code, password, buffer_size, direction, can_restart, credit }
}

fn read_session_end(edit reader: Reader) -> Command {
  code = reader.number(2)
  detail = reader.counted_text()
  reader.carriage_return()
  :end_session(code, detail)
}

// ## Files

fn encode_file_id(id: FileId, reserved: Size) -> Text {
  fields.text(id.name, 26 + reserved) + fields.number(id.date, 8) + fields.number(id.time, 10)
}

fn read_file_id(edit reader: Reader, reserved: Size) -> FileId {
  name = reader.text(26)
  reader.skip(reserved)
  FileId { name, date: reader.number(8), time: reader.number(10) }
}

fn encode_file_start(start: FileStart) -> List<u8> {
  security = (if start.is_encrypted { 1 } else { 0 }) + (if start.is_signed { 2 } else { 0 })
  concat([
    "H",
    encode_file_id(start.id, reserved: 3),
    fields.text("", 8),  // user data
    fields.text(start.destination, 25),
    fields.text(start.origin, 25),
    start.format.letter,
    fields.number(0, 5),  // the longest record
    fields.number(start.blocks, 13),
    fields.number(start.blocks, 13),  // the size before compression or encryption
    fields.number(start.restart, 17),
    fields.number(security, 2),
    "00",  // cipher suite
    if start.is_compressed { "1" } else { "0" },
    if start.is_enveloped { "1" } else { "0" },
    fields.flag(start.wants_signed_receipt),
    fields.counted_text(start.description),
  ])
}

fn read_file_start(edit reader: Reader) -> FileStart {
  id = read_file_id(edit reader, reserved: 3)
  reader.skip(8)  // user data
  destination = reader.text(25)
  origin = reader.text(25)
  letter = reader.text(1)
  format = Format.all.first_where(each => each.letter == letter)
    else fail fields.invalid("the format isn't F, V, U or T")
  _ = reader.number(5)  // the longest record
  blocks = reader.number(13)
  _ = reader.number(13)  // the size before compression or encryption
  restart = reader.number(17)
  security = reader.number(2)
  if security > 3 { fail fields.invalid("the security level isn't 0 to 3") }
  _ = reader.number(2)  // The cipher suite means nothing unless something is signed or encrypted.
  FileStart {
    id,
    destination,
    origin,
    format,
    blocks,
    restart,
    is_encrypted: security is 1 | 3,
    is_signed: security is 2 | 3,
    is_compressed: reader.number(1) != 0,
    is_enveloped: reader.number(1) != 0,
    wants_signed_receipt: reader.flag(),
    description: reader.counted_text(),
  }
}

// ## Receipts

// A receipt ends with a hash and a signature, each behind a length of two bytes.
const unsigned: [u8; 4] = [0; 4]

fn skip_signature(edit reader: Reader) {
  for _ in 0..2 { reader.skip(256 * Int(reader.byte()) + Int(reader.byte())) }
}

fn encode_receipt(receipt: Receipt) -> List<u8> {
  concat([
    "E",
    encode_file_id(receipt.id, reserved: 3),
    fields.text("", 8),  // user data
    fields.text(receipt.destination, 25),
    fields.text(receipt.origin, 25),
    unsigned,
  ])
}

fn read_receipt(edit reader: Reader) -> Receipt {
  id = read_file_id(edit reader, reserved: 3)
  reader.skip(8)  // user data
  receipt = Receipt { id, destination: reader.text(25), origin: reader.text(25) }
  skip_signature(edit reader)
  receipt
}

fn encode_negative_receipt(receipt: Receipt, code: Int, detail: Str) -> List<u8> {
  concat([
    "N",
    encode_file_id(receipt.id, reserved: 6),
    fields.text(receipt.destination, 25),
    fields.text(receipt.origin, 25),
    fields.text(receipt.origin, 25),  // the site that made this receipt
    fields.number(code, 2),
    fields.counted_text(detail),
    unsigned,
  ])
}

fn read_negative_receipt(edit reader: Reader) -> Command {
  id = read_file_id(edit reader, reserved: 6)
  receipt = Receipt { id, destination: reader.text(25), origin: reader.text(25) }
  reader.skip(25)  // the site that made this receipt
  code = reader.number(2)
  detail = reader.counted_text()
  skip_signature(edit reader)
  :negative_receipt(receipt, code, detail)
}
