// Receiving a file, and storing it exactly once.
import server/scenarios { close, power_loss, set_disk_fault, start, wait, write_bytes }
import ./helpers {
  is_archived, long_file, notice, sender, sha256_of, submit, try_to_send, with_digest, with_server,
}
import ./supplier { data_buffer, efid, File, framed, is_one, sfpa, signed_in }

with scenarios

// ## Taking and refusing files

test "a file of any size is stored as it was sent, and outlasts a power failure" {
  with_server(() => {
    files = [0, 1, 3000, 7001].map(size => long_file("F{size}", size))
    acme = signed_in("acme")
    for file in files { expect is_one(acme.send_file(file), "4") }

    power_loss()
    start([])
    for file in files {
      expect is_archived(file)
      expect is_one(signed_in("again {file.name}").send_file(file), "313N")
    }
  })
}

test "credit is granted only once it's used up" {
  with_server(() => {
    acme = signed_in("acme", "00128BNNN002N")
    expect acme.say(acme.sfid(long_file("F", 4))) == [sfpa(0)]
    for _ in 0..2 {
      expect acme.say(data_buffer("a")) == []
      expect acme.say(data_buffer("b")) == ["C  "]
    }
  })
}

test "a file that can't be taken is refused with its own code, and the session goes on" {
  with_server(() => {
    acme = signed_in("acme")
    file = long_file("F", 10)
    good = acme.sfid(file)
    cases = [
      (acme.sfid(long_file("", 10)), "301N"),
      (good.replace("DEPOT", "OTHER"), "302N"),
      (good.replace("ACME", "BOLT"), "303N"),
      (good.replace(" U0", " F0"), "304N"),
      (good.replace(" U0", " V0"), "304N"),
      (good.replace("U000000000000000001", "U000000000000008193"), "306N"),
      (acme.sfid(file, services: "010101N"), "316N"),
      (acme.sfid(file, services: "000011N"), "318N"),
      (acme.sfid(file, services: "020101N"), "319N"),
      (acme.sfid(file, services: "000001N"), "399N"),
      (acme.sfid(file, services: "000100Y"), "399N"),
    ]
    for (sfid, answer) in cases { expect is_one(acme.say(sfid), answer) }
    expect is_one(signed_in("collector", "02000RNYN003N").say(good), "314Y")
    expect is_one(acme.send_file(file), "4")
  })
}

test "a file with the wrong size or digest isn't stored, and can be sent again" {
  with_server(() => {
    acme = signed_in("acme")
    file = long_file("F", 10)
    acme.begin_file(file, 9)
    expect is_one(acme.say(efid(10)), "511")

    described = File { ..file, description: "sha256:{sha256_of(file).upper_ascii()}" }
    expect is_one(acme.send_file(File { ..described, content: "0123456789" }), "599")
    expect is_one(acme.send_file(described), "4")
  })
}

test "a notice that reuses a stored file's name and stamp isn't told that it's already stored" {
  with_server(() => {
    acme = signed_in("acme")
    (first, second) = (with_digest(File("N", notice("S1"))), with_digest(File("N", notice("S2"))))
    expect acme.send_file(first) == ["4Y"]
    expect acme.send_file(second) == ["399N050that name and stamp were used for a different file"]
    expect is_one(acme.send_file(first), "313N")
  })
}

test "a file that another session finishes first is a duplicate only if its bytes are the same" {
  with_server(() => {
    (shipment, answer) = each(("S1", "513"), ("S2", "599"))
    (slow, file) = (signed_in("slow"), File("N", notice(shipment)))
    slow.begin_file(file)
    expect signed_in("fast").send_file(File("N", notice("S1"))) == ["4Y"]
    expect is_one(slow.say(efid(file.content.size)), answer)
  })
}

test "a buffer that's too large or out of turn ends the session" {
  with_server(() => {
    expect is_one(signed_in("early").say(data_buffer("a")), "F02")

    small = signed_in("small", "00128BNNN009N")
    expect small.say(small.sfid(long_file("F", 999))) == [sfpa(0)]
    expect small.say(data_buffer("a".repeat(125))) == []
    expect is_one(small.say(data_buffer("a".repeat(126))), "F07")

    rude = signed_in("rude")
    expect rude.say(rude.sfid(long_file("F", 999))) == [sfpa(0)]
    expect is_one(rude.say("R"), "F02")
  })
}

// Where each number is in Start File, and its width.
const sfid_numbers = [
  (30, 8),
  (38, 10),
  (107, 5),
  (112, 13),
  (125, 13),
  (138, 17),
  (155, 2),
  (157, 2),
  (159, 2),
]

// A number that fills its field, and begins with some nines.
data Digits { nines: u8, rest: u64 }

fn Digits.text(self, width: Size) -> Text {
  ("9".repeat(Int(@nines)) + "{@rest}").first_bytes(width).pad_start(width, '0')
}

test "whatever numbers a partner gives for a file, it's answered" (digits: Digits, size: Digits) {
  with_server(() => {
    for (at, width) in sfid_numbers {
      acme = signed_in("at {at}")
      usual = acme.sfid(long_file("F{at}", 10))
      answer = acme.say(usual[..at] + digits.text(width) + usual[at + width..])
      if answer == [sfpa(0)] {
        ending = if size.text(17).to_int() == 0 { "4Y" } else { "511" }
        expect is_one(acme.say("T{digits.text(17)}{size.text(17)}"), ending)
      } else {
        expect is_one(answer, "3") or is_one(answer, "F06")
      }

      close(acme.name)
    }
  })
}

// ## Races and faults

// This runs many times, each with a crash, a power failure or a bad disk at a different point.
test "whatever fails while a file is sent, it ends up whole, with one receipt and one slot" {
  with_server(() => {
    file = File("N1", notice("S1").replace("ANVIL", long_file("", 7000).content))
    first = simulate(() => try_to_send("first", file))

    // A receipt is owed just if the file is stored, and then the file is whole.
    early = sender("early").collect().receipts
    if first == ["4Y"] { expect early == ["N1"] }
    if early != [] { expect is_archived(file) }
    expect is_one(try_to_send("second", file, restart: 6), if early == [] { "4Y" } else { "313N" })

    power_loss()
    start([])
    expect is_archived(file)
    collected = signed_in("collector").collect()
    expect early + collected.receipts == ["N1"]
    expect collected.summaries() == ["r1 booked Dock 1 07:10-07:44"]
    expect submit(notice("S2")) == "r1 booked Dock 1 07:44-08:18"
  })
}

test "a session only hears that a file is a duplicate once that would outlast a power failure" {
  with_server(() => {
    file = File("N1", notice("S1"))
    (first, second) = (sender("first"), sender("second"))
    first.begin_file(file)
    set_disk_fault(:slow(1s))
    _ = write_bytes("first", framed(efid(file.content.size)), 10ms)

    // The last of these is after every write has been synced.
    step = each(0..=12)
    wait(400ms * step)
    is_told = write_bytes("second", framed(second.sfid(file)), 100ms).bytes().contains("313N")
    if step == 12 { expect is_told }

    power_loss()
    set_disk_fault(:ok)
    start([])
    if is_told { expect sender("later").collect().receipts == ["N1"] }
  })
}
