// A supplier for the scenes. It's written from RFC 5024, and uses none of the server's code.
import json
import server/scenarios { write_bytes }

// One connection, which the scene knows by its name.
pub data Supplier { name: Text, code: Text = "ACME", password: Text = "ANVIL" }

pub fn framed(buffer: [u8]) -> List<u8> {
  size = buffer.size + 4
  concat([[0x10, u8(size >> 16), u8.wrap(size >> 8), u8.wrap(size)], buffer])
}

fn unpacked(subrecords: [u8]) -> Text {
  header = subrecords.first() else return ""
  end = 1 + Int(header & 0x3f)
  subrecords[1..end].utf8_lossy() + unpacked(subrecords[end..])
}

// Splits what arrived into exchange buffers, and leaves out one that was cut short. A data buffer
// is given without its subrecords' headers.
fn unframed(stream: [u8]) -> List<Text> {
  var buffers = List<Text>(), rest = stream
  while rest.be32(0) is some(header) and Int(header & 0xff_ffff) <= rest.size {
    expect (header >> 24) == 0x10
    size = Int(header & 0xff_ffff)
    buffer = rest[4..size]
    buffers.push(if buffer[0] == 'D' { "D" + unpacked(buffer[1..]) } else { buffer.utf8_lossy() })
    rest = rest[size..]
  }

  buffers
}

// Sends bytes as they are, and returns the buffers that the server sends next.
pub fn Supplier.write(self, bytes: [u8]) -> List<Text> {
  unframed(write_bytes(@name, bytes, 5s).bytes())
}

pub fn Supplier.say(self, buffer: [u8]) -> List<Text> { @write(framed(buffer)) }

// The buffer size, direction, compression, restart, special logic, credit and authentication.
pub const usual_terms = "02000BNYN003N"

pub fn ssid(code: Str, password: Str, terms: Str = usual_terms) -> Text {
  "X5{code.pad_end(25)}{password.pad_end(8)}{terms}{" ".repeat(12)}\r"
}

// Connects, and returns what follows the greeting.
pub fn Supplier.open(self, terms: Str = usual_terms) -> List<Text> {
  _ = @write([])
  @say(ssid(@code, @password, terms))
}

pub fn signed_in(name: Str, terms: Str = usual_terms) -> Supplier {
  supplier = Supplier { name }
  expect supplier.open(terms) is [answer] and answer.starts_with("X5DEPOT")
  supplier
}

// The other partner.
pub fn bolt_signed_in(name: Str) -> Supplier {
  supplier = Supplier { name, code: "BOLT", password: "NUT" }
  expect is_one(supplier.open(), "X5DEPOT")
  supplier
}

// Returns whether the server said one thing, which begins like this.
pub fn is_one(buffers: [Text], start: Str) -> Bool { buffers is [only] and only.starts_with(start) }

// ## Sending files

pub data File { name: Text, content: Text, description: Text = "" }

pub fn File.new(name: Str, content: Str) -> File { File { name, content } }

// `services` is the security level, cipher suite, compression, envelope and signed receipt.
pub fn Supplier.sfid(self, file: File, restart: Int = 0, services: Str = "000000N") -> Text {
  blocks = file.content.size.ceil_div(1024).zero_pad(13)
  "H{file.name.pad_end(29)}202703010900000001{" ".repeat(8)}{"DEPOT".pad_end(25)}"
    + "{@code.pad_end(25)}U00000{blocks}{blocks}{restart.zero_pad(17)}{services}"
    + "{file.description.size.zero_pad(3)}{file.description}"
}

pub fn sfpa(position: Int) -> Text { "2{position.zero_pad(17)}" }

pub fn efid(size: Int) -> Text { "T{"0".repeat(17)}{size.zero_pad(17)}" }

pub fn data_buffer(content: [u8]) -> List<u8> {
  concat(["D", content.chunks(63).list().flat_map(piece => concat([[u8(piece.size)], piece]))])
}

// Sends bytes in buffers of 1,000, three at a time. Returns false if credit stops coming.
pub fn Supplier.send_data(self, content: [u8]) -> Bool {
  for window in content.chunks(3000) {
    buffers = window.chunks(1000).map(part => framed(data_buffer(part)))
    expected: List<Text> = if buffers.size == 3 { ["C  "] } else { [] }
    if @write(buffers.flat_map(buffer => buffer)) != expected { return false }
  }

  true
}

// Offers a file that's new to the server, and sends all of it or its first `size` bytes, but not
// its End File.
pub fn Supplier.begin_file(self, file: File, size: Size? = none) {
  expect @say(@sfid(file)) == [sfpa(0)]
  expect @send_data(file.content.bytes[..size else file.content.size])
}

// Sends a file from wherever the server asks, and returns the server's last answer.
pub fn Supplier.send_file(self, file: File, restart: Int = 0) -> List<Text> {
  answer = @say(@sfid(file, restart))
  if not is_one(answer, "2") { return answer }
  position = answer[0][1..].to_int() else panic("SFPA has a count")
  expect position <= restart
  if not @send_data(file.content.bytes[position * 1024..]) { return [] }
  @say(efid(file.content.size))
}

// ## Collecting

pub fn Supplier.eerp_for(self, file: File) -> Text {
  "E{file.name.pad_end(29)}202703010900000001{" ".repeat(8)}{@code.pad_end(25)}"
    + "{"DEPOT".pad_end(25)}\0\0\0\0"
}

// The receipt for the file that this SFID offered.
pub fn eerp(sfid: Str) -> Text { "E{sfid[1..56]}{sfid[81..106]}{sfid[56..81]}\0\0\0\0" }

// The negative receipt for the file that this SFID offered.
pub fn nerp(sfid: Str, code: Int, reason: Str = "") -> Text {
  (us, them) = (sfid[56..81], sfid[81..106])
  "N{sfid[1..30]}   {sfid[30..48]}{them}{us}{us}{code.zero_pad(2)}{reason.size.zero_pad(3)}{reason}"
    + "\0\0\0\0"
}

// Receives the reply that was just offered, up to its EFID. It has to fit in one buffer.
pub fn Supplier.read_reply(self) -> Text? {
  [content, end] = @say(sfpa(0)) else return none

  // The connection closed behind the offer, so the scene has opened a new one.
  if content == "IODETTE FTP READY \r" { return none }
  expect content.starts_with("D") and end == efid(content.size - 1)
  content[1..]
}

// The names of the files that got receipts, and the contents of the replies.
pub data Collected { receipts: List<Text> = [], replies: List<Text> = [] }

pub fn Collected.summaries(self) -> List<Text> { @replies.map(reply => summary(reply)) }

// Returns whichever of a reply's revision, status, slot and reason matter, as in
// "r2 not_amended Dock 1 07:10-07:44 (begun)". That of an invalid file is just "invalid".
pub fn summary(reply: Str) -> Text {
  fields = json.parse(reply)
  var text = copy fields.at("status").text()
  if fields.at("dock").opt_text() is some(dock) {
    text.add(" {dock} {fields.at("start").text()[11..16]}-{fields.at("end").text()[11..16]}")
  }

  revision = fields.at("revision").opt_int() else return text
  if fields.at("reason").opt_text() is some(reason) { text.add(" ({reason})") }
  "r{revision} {text}"
}

// Hands over the turn, and takes all that's owed until the session ends, however it does.
pub fn Supplier.collect(self) -> Collected {
  var collected = Collected {}, unconfirmed = List<Text>(), heard = @say("R")
  while heard is [buffer] {
    match buffer[0] {
      'E' => {
        collected.receipts.push(buffer[1..27].trim_end())
        heard = @say("P")
      }
      'H' => {
        collected.replies.push(@read_reply() else break)
        unconfirmed.push(buffer)
        heard = @say("4N")
      }
      'R' => {
        if not unconfirmed.all(sfid => @say(eerp(sfid)) == ["P"]) { break }
        unconfirmed.clear()
        heard = @say("R")
      }
      else => break
    }
  }

  collected
}

// A reply that was offered and accepted.
pub data Taken { name: Text, sfid: Text, content: Text }

// Hands over the turn and accepts all that's owed, but sends no receipts. The session has to end
// with code 00.
pub fn Supplier.collect_silently(self) -> List<Taken> {
  var taken = List<Taken>(), heard = @say("R")
  while heard is [buffer] {
    match buffer[0] {
      'E' => heard = @say("P")
      'H' => {
        content = @read_reply() else panic("the reply follows its offer")
        taken.push(Taken { name: buffer[1..27].trim_end(), sfid: buffer, content })
        heard = @say("4N")
      }
      'R' => heard = @say("R")
      else => break
    }
  }

  expect heard == ["F00000\r"]
  taken
}
