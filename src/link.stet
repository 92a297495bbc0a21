// Carries commands over TCP, each behind a stream transmission header (RFC 5024, section 8).
import server/listener { Connection }
import ./abort { Abort }
import ./commands { BufferSize, Command }

const header_size = 4
const version_and_flags = 0x10

// The partner sent End Session, which it may do at any point.
pub data PartnerLeft { code: Int, detail: Text }

pub fn frame(buffer: [u8]) -> List<u8> {
  var framed = List<u8>()
  framed.put_be32(u32((version_and_flags << 24) + header_size + buffer.size))
  framed.extend(buffer)
  framed
}

pub fn send(edit connection: Connection, command: Command) {
  connection.send(frame(commands.encode(command)))
}

// Returns the partner's next command, which is never End Session.
pub fn receive(edit connection: Connection, max_size: BufferSize = 99_999) -> Command {
  // A session can be cut between any two commands, so a shutdown needn't wait for the next.
  connection.mark_idle()

  // The header isn't read until the whole command is here. A full listener only ends callers that
  // nothing has been read from, so that's how one that hasn't signed in gives way to a partner.
  header = connection.peek(header_size)
  if header[0] != version_and_flags {
    fail Abort { code: :violation, detail: "that isn't a stream transmission header" }
  }

  size = Int(header.be32(0) else panic("the header has four bytes")) % (1 << 24) - header_size
  if not (1 <= size <= max_size) {
    fail Abort { code: :buffer_size, detail: "no exchange buffer has that size" }
  }

  command = commands.decode(connection.read_exact(header_size + size)[header_size..])
  if command is :end_session(code, detail) { fail PartnerLeft { code, detail } }
  command
}

pub fn out_of_turn(expected: Str) -> Abort {
  Abort { code: :violation, detail: "expected {expected}" }
}
