import ./commands { FileName }

fn start_of(name: FileName, description: Str = "") -> FileStart {
  FileStart {
    id: FileId { name, date: 1, time: 1 },
    destination: "D",
    origin: "A",
    blocks: 9,
    description,
  }
}

type Blocks = Int where 0 <= it <= 4
type Bytes = Int where 0 <= it <= 2500
type Step = begin(is_revised: Bool, limit: Blocks) | receive(session: u8, Bytes) | forget

// Every session sends different bytes, so a block from the wrong one would show.
test "a file resumes from just what its latest session had received" (steps: List<Step>) {
  var uploads = Uploads(), sessions = List<(Attempt, List<u8>)>()
  var latest: (Bool, Size)? = none  // whether it's the revised file, and its session
  for step in steps {
    match step {
      :begin(is_revised, limit) => {
        (attempt, content) = uploads.begin("A", start_of("F", "{is_revised}"), limit)
        if latest is some((was_revised, session)) and was_revised == is_revised {
          received = sessions[session].1
          expect content == received[..min(received.size / 1024, limit) * 1024]
        } else {
          expect content.is_empty()
        }

        latest = (is_revised, sessions.size)
        sessions.push((attempt, content))
      }
      :receive(choice, size) => if not sessions.is_empty() {
        index = sessions.size - 1 - Int(choice) % min(sessions.size, 3)
        edit session = sessions[index]
        session.1.extend(List.filled_by(size, at => u8.wrap(at / 5 + 31 * index)))
        uploads.keep(session.0, session.1)
      }
      :forget => {
        uploads.forget("A", start_of("F").id)
        latest = none
        expect uploads.blocks.size() == 0
      }
    }
  }
}

test "a partner's ninth unfinished file pushes out its oldest, and nobody else's" {
  var uploads = Uploads()
  block = List.filled(1024, u8(7))
  uploads.keep(uploads.begin("B", start_of("F9"), 0).0, block)
  for number in reverse 1..10 {
    uploads.keep(uploads.begin("A", start_of("F{number}"), 0).0, block)
  }

  expect uploads.blocks.size() == 9
  expect uploads.begin("B", start_of("F9"), 1).1 == block
  expect uploads.begin("A", start_of("F8"), 1).1 == block
  expect uploads.begin("A", start_of("F9"), 1).1.is_empty()
}

test "when there's no more room the oldest files go, whoever's they are, and no more than must" {
  var uploads = Uploads()
  content = List.filled(3 * 1024, u8(7))
  for (partner, blocks) in [("B", 1), ("C", 2), ("A", 2), ("D", 3)] {
    uploads.keep_within(5, uploads.begin(partner, start_of("F"), 0).0, content[..blocks * 1024])
  }

  held = ["A", "B", "C", "D"].map(partner => uploads.begin(partner, start_of("F"), 9).1.size)
  expect held == [2048, 0, 0, 3072]
}
