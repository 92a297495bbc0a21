// Decides which files are accepted, and puts one together as it arrives.
import ./archive
import ./commands { block_size, Code, FileStart }

pub const max_file_size = 8 << 20

// The codes are those of the two negative answers (RFC 5024, sections 5.3.5 and 5.3.10).
pub table Refusal   | number: Int | detail: Str {
  blank_name        | 1           | "the file has no name"
  wrong_destination | 2           | "files aren't forwarded from here"
  wrong_origin      | 3           | "a partner can only send its own files"
  has_records       | 4           | "only formats U and T are accepted"
  too_big           | 6           | "a file can have 8 MiB at most"
  wrong_size        | 11          | "that isn't how many bytes arrived"
  duplicate         | 13          | "that file is already stored"
  wrong_direction   | 14          | "you said that you only receive"
  encrypted         | 16          | "encryption isn't supported"
  compressed        | 18          | "compression isn't supported"
  signed            | 19          | "signatures aren't supported"
  enveloped         | 99          | "envelopes aren't supported"
  signed_receipt    | 99          | "signed receipts aren't supported"
  wrong_digest      | 99          | "the file doesn't match the SHA-256 in its description"
  reused_id         | 99          | "that name and stamp were used for a different file"
}

// The protocol has no checksum of its own, so a sender may give one as a file's description.
pub spec fn given_digest(description: [u8]) -> [u8]? {
  if description is ['s' | 'S', 'h' | 'H', 'a' | 'A', '2', '5', '6', ':', ..] {
    description[7..]
  } else {
    none
  }
}

pub fn digest_in(description: Str) -> Str? {
  claim result?.bytes == given_digest(description)

  (word, digest) = description.cut(':')
  if word.equals_no_case_ascii("sha256") { digest } else { none }
}

pub fn refusal_to_start(start: FileStart, partner: Code, our_code: Code) -> Refusal? {
  claim if result is none { start.origin == partner and start.destination == our_code }

  if start.id.name.is_empty() { return :blank_name }
  if start.destination != our_code { return :wrong_destination }
  if start.origin != partner { return :wrong_origin }
  if start.format is :fixed | :variable { return :has_records }
  if start.blocks > max_file_size / block_size { return :too_big }
  if start.is_encrypted { return :encrypted }
  if start.is_signed { return :signed }
  if start.is_compressed { return :compressed }
  if start.is_enveloped { return :enveloped }
  if start.wants_signed_receipt { return :signed_receipt }
  none
}

// A file that's arriving. Start File only estimates its size, so it may turn out to be too big.
pub type Incoming { pub readonly content: List<u8>, pub readonly is_too_big: Bool = false }

pub fn Incoming.resume(take held: List<u8>) -> Incoming { Incoming { content: held } }

pub fn Incoming.whole_blocks(self) -> Size { @content.size / block_size }

pub fn Incoming.add(edit self, bytes: [u8]) {
  // Nothing is left out of a file, unless it's marked to be refused.
  claim @is_too_big == (old @is_too_big or old @content.size + bytes.size > max_file_size)
  claim @content == if @is_too_big { old @content } else { old @content + bytes }

  if @content.size + bytes.size > max_file_size { @is_too_big = true }
  if not @is_too_big { @content.extend(bytes) }
}

// `size` is what End File says.
pub fn Incoming.refusal_to_end(self, size: Int, description: Str) -> Refusal? {
  claim if result is none { not @is_too_big and @content.size == size }
  claim if result is none and given_digest(description) is some(digest) {
    digest.equals_no_case_ascii(archive.digest_of(@content))
  }

  if @is_too_big { return :too_big }
  if @content.size != size { return :wrong_size }
  digest = try digest_in(description)
  if digest.equals_no_case_ascii(archive.digest_of(@content)) { none } else { :wrong_digest }
}
