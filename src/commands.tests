const sample_id = FileId { name: "ASN 1", date: 2027_03_01, time: 9_30_00_0001 }

// The layouts here are copied from the RFC's tables, a field at a time.
const sample_start = [
  "H",
  "ASN 1                     ",
  "   ",
  "20270301",
  "0930000001",
  "        ",
  "DEPOT                    ",
  "ACME                     ",
  "T",
  "00000",
  "0000000000007",
  "0000000000007",
  "00000000000000002",
  "02",
  "00",
  "0",
  "1",
  "N",
  "005",
  "café",
].join("")

fn is_laid_out(command: Command, buffer: Str) -> Bool {
  encode(command) == buffer.bytes and decode(buffer) == command
}

test "Start File has the RFC's layout" {
  start = FileStart {
    id: sample_id,
    destination: "DEPOT",
    origin: "ACME",
    format: :text,
    blocks: 7,
    restart: 2,
    is_signed: true,
    is_enveloped: true,
    description: "café",
  }

  expect sample_start.size == 165 + 5
  expect is_laid_out(:start_file(start), sample_start)
}

test "the short commands have the RFC's layouts" {
  expect is_laid_out(:end_session(4, "no"), "F04002no\r")
  expect is_laid_out(:accept_start(12), "200000000000000012")
  expect is_laid_out(:refuse_start(13, false, "had it"), "313N006had it")
  expect is_laid_out(:set_credit, "C  ")
  expect is_laid_out(:end_file(807), "T0000000000000000000000000000000807")
  expect is_laid_out(:accept_end(true), "4Y")
  expect is_laid_out(:refuse_end(11, ""), "511000")
}

test "receipts have the RFC's layouts, and a signature is passed over" {
  receipt = Receipt { id: sample_id, destination: "ACME", origin: "DEPOT" }
  (name, stamp) = ("ASN 1".pad_end(26), "202703010930000001")
  (acme, depot) = ("ACME".pad_end(25), "DEPOT".pad_end(25))
  positive = "E{name}   {stamp}        {acme}{depot}"
  expect is_laid_out(:receipt(receipt), "{positive}\0\0\0\0")
  expect decode(concat([positive, [0, 2, 7, 7, 1, 0], [9; 256]])) == :receipt(receipt)

  negative = "N{name}      {stamp}{acme}{depot}{depot}34002no\0\0\0\0"
  expect is_laid_out(:negative_receipt(receipt, 34, "no"), negative)
  expect is_laid_out(:ready_to_receive, "P")
}

test "a command that's cut short anywhere is refused" {
  expect decode(sample_start.bytes[..each(0..170)]) fails Abort { code: :buffer_size, .. }
}

test "a number can't have a sign or spaces" {
  expect decode(
    each("2-0000000000000001", "2+0000000000000001", "2                1")
  ) fails Abort { code: :invalid_data, .. }
}

test "a command with any one byte changed is read or refused, and never panics" (at: u8, byte: u8) {
  var buffer = copy sample_start.bytes
  buffer[Int(at) % buffer.size] = byte
  command = decode(buffer) catch _ { return }
  expect decode(encode(command)) == command
}
