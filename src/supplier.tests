// A supplier for the scenes. It's written from RFC 5024, and uses none of the server's code.
import server/scenarios { write_bytes }

pub const config = `
  {
    "code": "DEPOT",
    "partners": [
      {"code": "ACME", "password": "ANVIL", "our_password": "HELLO"},
      {"code": "BOLT", "password": "NUT", "our_password": "HOWDY"}
    ]
  }
  `

// One connection, which the scene knows by its name.
pub data Supplier { name: Text, code: Text = "ACME", password: Text = "ANVIL" }

pub fn framed(buffer: [u8]) -> List<u8> {
  size = buffer.size + 4
  concat([[0x10, u8(size >> 16), u8.wrap(size >> 8), u8.wrap(size)], buffer])
}

// Splits what arrived into exchange buffers, and leaves out one that was cut short.
fn unframed(stream: [u8]) -> List<Text> {
  var buffers = List<Text>(), rest = stream
  while rest.be32(0) is some(header) and Int(header & 0xff_ffff) <= rest.size {
    expect (header >> 24) == 0x10
    size = Int(header & 0xff_ffff)
    buffers.push(rest[4..size].utf8_lossy())
    rest = rest[size..]
  }

  buffers
}

// Sends bytes as they are, and returns the buffers that the server sends next.
pub fn Supplier.write(self, bytes: [u8]) -> List<Text> {
  unframed(write_bytes(@name, bytes, 5s).bytes())
}

pub fn Supplier.say(self, buffer: [u8]) -> List<Text> { @write(framed(buffer)) }

// `terms` is the buffer size, direction, compression, restart, special logic, credit and
// authentication.
pub fn ssid(code: Str, password: Str, terms: Str) -> Text {
  "X5{code.pad_end(25)}{password.pad_end(8)}{terms}{" ".repeat(12)}\r"
}

// Connects, and returns what follows the greeting.
pub fn Supplier.open(self, terms: Str = "02000BNYN003N") -> List<Text> {
  _ = @write([])
  @say(ssid(@code, @password, terms))
}

pub fn signed_in(name: Str, terms: Str = "02000BNYN003N") -> Supplier {
  supplier = Supplier { name }
  expect supplier.open(terms) is [answer] and answer.starts_with("X5DEPOT")
  supplier
}

// Returns whether the server said one thing, which begins like this.
pub fn is_one(buffers: [Text], start: Str) -> Bool { buffers is [only] and only.starts_with(start) }
