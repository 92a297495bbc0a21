// Keeps the start of each unfinished file, so that its transfer can resume.
//
// A session holds its whole file in memory, and only copies blocks to here. So forgetting an upload
// is always safe: at worst, its file is sent again from the start.
import runtime
import server/store
import ./commands { block_size, Code, FileId, FileStart, Format }

const max_per_partner = 8

// How many blocks may be kept for all partners together. Sessions get half of the memory limit, at
// three times the largest file for each, so a sixth of it holds a whole file for every one of them.
pub fn room() -> Size {
  memory = runtime.read(:memory_limit) else return Size.max_items()
  memory / 6 / block_size
}

type Block = List<u8> where it.size == block_size

// What the sender said about a file. If that changes, the blocks may be from another version.
data Outline { format: Format, blocks: Size, description: Text }

spec fn Outline.is_of(self, start: FileStart) -> Bool {
  @format == start.format and @blocks == start.blocks and @description == start.description
}

// Only the latest attempt may add blocks, since the session of an earlier one may still be open.
data Upload { outline: Outline, attempt: Int, held: Size }

pub type Uploads {
  unfinished: store.Table<(Code, FileId), Upload> = store.Table(),
  blocks: store.Table<(Code, FileId, Int), Block> = store.Table(),
  attempts: Int = 0,
}

pub Uploads is store.Tables

pub fn Uploads.new() -> Uploads { Uploads {} }

// Whether each byte of `content` is kept, at its own position in this file.
spec fn Uploads.holds(self, partner: Code, id: FileId, content: [u8]) -> Bool {
  every at in 0..content.size {
    @blocks.row((partner, id, at / block_size)) is some(block)
      and block[at % block_size] == content[at]
  }
}

// Whether each byte that's kept of this file is the byte that `original` has there.
spec fn Uploads.is_from(self, partner: Code, id: FileId, original: [u8]) -> Bool {
  every at: Size {
    if @blocks.row((partner, id, at / block_size)) is some(block) {
      at < original.size and block[at % block_size] == original[at]
    }
  }
}

// Whether every block that's kept was already kept in `earlier`.
spec fn Uploads.adds_nothing_to(self, earlier: Uploads) -> Bool {
  every key: (Code, FileId, Int) {
    @blocks.row(key) is none or @blocks.row(key) == earlier.blocks.row(key)
  }
}

// One session's try at sending a file.
pub type Attempt { pub readonly partner: Code, pub readonly id: FileId, number: Int }

// Returns a new attempt, and the blocks that it starts from, which are `limit` at most.
pub fn Uploads.begin(
  edit self,
  partner: Code,
  start: FileStart,
  limit: Int,
) -> (Attempt, List<u8>) {
  require limit >= 0

  // It starts from this partner's kept blocks of this file, in order, and no later than was asked.
  claim result.1.size % block_size == 0 and result.1.size <= limit * block_size
  claim (old self).holds(partner, start.id, result.1)
  claim result.0.partner == partner and result.0.id == start.id
  claim @adds_nothing_to(old self)

  // It resumes as late as it can, unless anything that was said of the file has changed.
  claim result.1.size == match (old @unfinished).row((partner, start.id)) {
    some(upload) if upload.outline.is_of(start) => min(upload.held, limit) * block_size
    else => 0
  }

  // It notes what was said of the file this time, and takes over under a number that's new.
  claim result.0.number == @attempts and @attempts > old @attempts
  claim if @unfinished.row((partner, start.id)) is some(upload) {
    upload.attempt == result.0.number and upload.outline.is_of(start)
  }

  // Blocks from a file give the start of that file, and no block past that start is kept.
  claim every original: List<u8> {
    if (old self).is_from(partner, start.id, original) { result.1.is_prefix_of(original) }
  }

  claim every original: List<u8> {
    if result.1.is_prefix_of(original) { @is_from(partner, start.id, original) }
  }

  outline = Outline { format: start.format, blocks: start.blocks, description: start.description }
  held = match @unfinished.get((partner, start.id)) {
    some(upload) if upload.outline == outline => min(upload.held, limit)
    else => 0
  }

  content = @first_blocks(partner, start.id, held)
  @drop_blocks_from(partner, start.id, held)

  @attempts += 1
  @unfinished.put((partner, start.id), Upload { outline, attempt: @attempts, held })
  if @unfinished.count_under(partner) > max_per_partner { @forget_oldest_of(partner) }
  (Attempt { partner, id: start.id, number: @attempts }, content)
}

fn Uploads.first_blocks(self, partner: Code, id: FileId, count: Size) -> List<u8> {
  claim result.size == count * block_size and @holds(partner, id, result)

  var content = List<u8>()
  for index in 0..count {
    content.extend(@blocks.get((partner, id, index)) else panic("a held block is stored"))
  }

  content
}

fn Uploads.drop_blocks_from(edit self, partner: Code, id: FileId, first: Size) {
  claim every index: Int { index < first or @blocks.row((partner, id, index)) is none }
  claim @adds_nothing_to(old self)

  for key in @blocks.keys_in(:under((partner, id))) {
    if key.2 >= first { @blocks.remove(key) }
  }
}

// `content` is the file so far, from its first byte. Only its whole blocks are kept.
pub fn Uploads.keep_within(edit self, max_blocks: Size, attempt: Attempt, content: [u8]) {
  // Unfinished files never take more than their room, however many there are.
  claim @blocks.count_in(:all) <= max_blocks

  // Whatever is forgotten to make room, what's left of this file is still from it.
  claim every original: List<u8> {
    if (old self).is_from(attempt.partner, attempt.id, original)
        and content.is_prefix_of(original) {
      @is_from(attempt.partner, attempt.id, original)
    }
  }

  @keep(attempt, content)
  while @is_over(max_blocks) { @forget_oldest() }
}

pub fn Uploads.is_over(self, max_blocks: Size) -> Bool {
  claim result == (@blocks.count_in(:all) > max_blocks)

  @blocks.size() > max_blocks
}

fn Uploads.keep(edit self, attempt: Attempt, content: [u8]) {
  // A block that's kept is never changed, and a new one is the file's own bytes at that position.
  claim every key: (Code, FileId, Int) {
    @blocks.row(key) == (old @blocks).row(key)
      or ((old @blocks).row(key) is none
        and key.0 == attempt.partner
        and key.1 == attempt.id
        and @blocks.row(key) is some(block)
        and content.slice(key.2 * block_size, (key.2 + 1) * block_size) == block)
  }

  // So the start of a file only ever adds blocks from that file.
  claim every original: List<u8> {
    if (old self).is_from(attempt.partner, attempt.id, original)
        and content.is_prefix_of(original) {
      @is_from(attempt.partner, attempt.id, original)
    }
  }

  // What was said of each file stays as it was, and so does its latest attempt.
  claim @attempts == old @attempts and every key: (Code, FileId) {
    (was, now) = ((old @unfinished).row(key), @unfinished.row(key))
    now?.outline == was?.outline and now?.attempt == was?.attempt
  }

  // An attempt that another has taken over from changes nothing.
  claim if (old @unfinished).row((attempt.partner, attempt.id))?.attempt != attempt.number {
    identical(self, old self)
  }

  var upload = @unfinished.get((attempt.partner, attempt.id)) else return
  if upload.attempt != attempt.number { return }
  while (upload.held + 1) * block_size <= content.size {
    block = content[upload.held * block_size..(upload.held + 1) * block_size]
    @blocks.insert((attempt.partner, attempt.id, upload.held), copy block)
    upload.held += 1
  }

  @unfinished.put((attempt.partner, attempt.id), upload)
}

pub fn Uploads.forget(edit self, partner: Code, id: FileId) {
  claim @adds_nothing_to(old self) and @attempts == old @attempts
  claim @unfinished.row((partner, id)) is none

  @unfinished.remove((partner, id))
  _ = @blocks.remove_range(:under((partner, id)))
}

pub fn Uploads.forget_oldest(edit self) {
  claim @adds_nothing_to(old self)

  (partner, id) = oldest(@unfinished.all().to_list())
  @forget(partner, id)
}

fn Uploads.forget_oldest_of(edit self, partner: Code) {
  @forget(partner, oldest(@unfinished.all().under(partner).to_list()).1)
}

fn oldest(uploads: [((Code, FileId), Upload)]) -> (Code, FileId) {
  (key, _) = uploads.min_by(((_, upload)) => upload.attempt) else panic("there are uploads")
  key
}
