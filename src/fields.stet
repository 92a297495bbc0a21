// Reads and writes the fixed-width fields that commands are made of (RFC 5024, section 5.2).
import ./abort { Abort }

// The fields of a command that haven't been read yet.
pub data Reader { rest: [u8] }

pub fn invalid(detail: Str) -> Abort { Abort { code: :invalid_data, detail } }

pub fn Reader.bytes(edit self, size: Size) -> [u8] {
  if size > @rest.size {
    fail Abort { code: :buffer_size, detail: "the command is too short" }
  }

  field = @rest[..size]
  @rest = @rest[size..]
  field
}

pub fn Reader.skip(edit self, size: Size) { _ = @bytes(size) }

pub fn Reader.byte(edit self) -> u8 { @bytes(1)[0] }

// Returns the field without its padding.
pub fn Reader.text(edit self, width: Size) -> Text {
  field = @bytes(width)
  if not field.all(byte => byte is ' '..='~') { fail invalid("a field isn't printable ASCII") }
  field.trim_end().utf8_lossy()
}

pub fn Reader.number(edit self, width: Size) -> Int {
  claim if succeeds { result >= 0 }

  Int(@bytes(width).parse_digits(10) else fail invalid("a field isn't a number"))
}

pub fn Reader.flag(edit self) -> Bool {
  match @byte() {
    'Y' => true
    'N' => false
    else => fail invalid("a field isn't Y or N")
  }
}

// Reads a length of three digits, and then that many bytes of UTF-8.
pub fn Reader.counted_text(edit self) -> Text { @bytes(@number(3)).utf8_lossy() }

pub fn Reader.carriage_return(edit self) {
  if @byte() is not (0x0d | 0x8d) { fail invalid("the carriage return is missing") }
}

pub fn Reader.finish(self) {
  if not @rest.is_empty() {
    fail Abort { code: :buffer_size, detail: "the command is too long" }
  }
}

pub fn text(value: Str, width: Size) -> Text {
  require value.size <= width

  value.pad_end(width)
}

pub fn number(value: Int, width: Size) -> Text {
  digits = value.zero_pad(width)
  if value < 0 or digits.size != width { panic("a number fits its field") }
  digits
}

pub fn flag(value: Bool) -> Str {
  if value { "Y" } else { "N" }
}

pub fn counted_text(value: Str) -> Text { number(value.size, 3) + value }
