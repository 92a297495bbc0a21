// The commands of OFTP2, and their layout in an exchange buffer (RFC 5024, section 5.3).
import ./abort { Abort }
import ./fields { Reader }

pub const protocol_level = 5  // This stands for revision 2.0.
pub const ready_message = "IODETTE FTP READY \r"

// An Odette identification code.
pub type Code = Text where it.size <= 25

pub type Password = Text where it.size <= 8
pub type BufferSize = Int where 128 <= it <= 99_999
pub type Credit = Int where 1 <= it <= 999

// Which way one side is willing to move files. Receipts always go both ways.
pub table Direction | letter: Str | mirror: Direction {
  send_only         | "S"         | :receive_only
  receive_only      | "R"         | :send_only
  both              | "B"         | :both
}

pub data SessionStart {
  code: Code,
  password: Password,
  buffer_size: BufferSize,
  direction: Direction,
  can_restart: Bool,
  credit: Credit,
}

pub type Command =
  | start_session(SessionStart)           // SSID
  | end_session(code: Int, detail: Text)  // ESID
  | change_direction                      // CD

pub fn encode(command: Command) -> List<u8> {
  match command {
    :start_session(start) => encode_session_start(start)
    :end_session(code, detail) => {
      concat(["F", fields.number(code, 2), fields.counted_text(detail), "\r"])
    }
    :change_direction => ['R']
  }
}

pub fn decode(buffer: [u8]) -> Command fails Abort {
  var reader = Reader { rest: buffer }
  command: Command = match reader.byte() {
    'X' => :start_session(read_session_start(edit reader))
    'F' => read_session_end(edit reader)
    'R' => :change_direction
    'I' | 'J' | 'A' | 'S' => fail Abort { code: :violation, detail: "that command isn't in use" }
    else => fail Abort { code: :unknown_command, detail: "that isn't a command" }
  }

  reader.finish()
  command
}

// ## Sessions

fn encode_session_start(start: SessionStart) -> List<u8> {
  concat([
    "X{protocol_level}",
    fields.text(start.code, 25),
    fields.text(start.password, 8),
    fields.number(start.buffer_size, 5),
    start.direction.letter,
    "N",  // buffer compression
    fields.flag(start.can_restart),
    "N",  // special logic
    fields.number(start.credit, 3),
    "N",  // secure authentication
    fields.text("", 12),
    "\r",
  ])
}

fn read_session_start(edit reader: Reader) -> SessionStart {
  // Earlier revisions lay out their commands differently.
  if reader.number(1) < protocol_level {
    fail Abort { code: :incompatible, detail: "only OFTP 2.0 is spoken here" }
  }

  code = reader.text(25)
  password = reader.text(8)
  buffer_size = BufferSize.of(reader.number(5)) else fail fields.invalid("the buffer is too small")
  letter = reader.text(1)
  direction = Direction.all.first_where(each => each.letter == letter)
    else fail fields.invalid("the direction isn't S, R or B")
  _ = reader.flag()  // An offer of buffer compression, which our answer declines.
  can_restart = reader.flag()
  _ = reader.flag()  // The same for special logic.
  credit = Credit.of(reader.number(3)) else fail fields.invalid("the credit is zero")

  // This one isn't negotiated: both sides have to say the same.
  if reader.flag() {
    fail Abort { code: :no_authentication, detail: "secure authentication isn't supported" }
  }

  reader.skip(12)
  reader.carriage_return()
  SessionStart { code, password, buffer_size, direction, can_restart, credit }
}

fn read_session_end(edit reader: Reader) -> Command {
  code = reader.number(2)
  detail = reader.counted_text()
  reader.carriage_return()
  :end_session(code, detail)
}
