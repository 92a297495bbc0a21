// Resuming a file whose transfer was interrupted.
import server/scenarios { close, kill, power_loss, send_sigterm, start, stored_rows, wait }
import ./helpers {
  ask_to_resume, is_archived, long_file, notice, sender, sha256_of, with_digest, with_server,
}
import ./supplier {
  bolt_signed_in, Collected, data_buffer, efid, File, framed, is_one, sfpa, signed_in, Supplier,
}

with scenarios

test "a dropped file resumes from the last whole block that both sides have" {
  with_server(() => {
    file = long_file("F", 9000)
    first = sender("first")
    first.begin_file(file, 5000)
    _ = first.write(framed(data_buffer("cut off"))[..9])
    close("first")
    wait(1s)

    expect ask_to_resume("ahead", file, 8) == [sfpa(4)]
    expect ask_to_resume("behind", file, 3) == [sfpa(3)]
    expect sender("last").send_file(file, restart: 8) == ["4Y"]
    expect is_archived(file)
    expect stored_rows("uploads.blocks").is_empty()
  })
}

test "what was given credit outlasts a power failure, and the rest outlasts a shutdown" {
  with_server(() => {
    file = long_file("F", 9000)
    sender("first").begin_file(file, 5000)
    power_loss()
    start([])
    expect stored_rows("uploads.blocks").size == 2
    expect ask_to_resume("second", file, 8) == [sfpa(2)]

    expect Supplier { name: "second" }.send_data(file.content.bytes[2048..4048])
    send_sigterm()
    start([])
    expect ask_to_resume("third", file, 8) == [sfpa(3)]
  })
}

test "a partner that ends its session in the middle of a file can resume it" {
  with_server(() => {
    file = long_file("F", 9000)
    first = sender("first")
    first.begin_file(file, 5000)
    expect first.say("F05000\r") == []
    expect ask_to_resume("second", file, 8) == [sfpa(4)]
  })
}

test "a file starts again if it has changed, or if restarts weren't agreed" {
  with_server(() => {
    sender("first").begin_file(long_file("F", 9000), 3000)
    expect ask_to_resume("longer", long_file("F", 12_000), 2) == [sfpa(0)]

    file = long_file("G", 9000)
    sender("second").begin_file(file, 3000)
    plain = signed_in("plain", "02000SNNN003N")
    expect plain.say(plain.sfid(file, restart: 2)) == [sfpa(0)]
  })
}

test "a file starts again if its format has changed" {
  with_server(() => {
    file = long_file("F", 9000)
    sender("first").begin_file(file, 3000)
    expect ask_to_resume("same", file, 2) == [sfpa(2)]
    acme = sender("text")
    expect acme.say(acme.sfid(file, restart: 2).replace(" U0", " T0")) == [sfpa(0)]
  })
}

test "a file starts again if its description has changed, even in a letter's case" {
  with_server(() => {
    file = with_digest(File("A1", notice("A1").pad_start(5000)))
    first = signed_in("first")
    first.begin_file(file, 3500)
    expect first.say("F00000\r") == []
    second = signed_in("second")
    expect second.say(second.sfid(file, restart: 4)) == [sfpa(3)] and second.say("F00000\r") == []

    (third, changed) =
      (signed_in("third"), File { ..file, description: "SHA256:{sha256_of(file)}" })
    expect third.say(third.sfid(changed, restart: 4)) == [sfpa(0)]
    expect third.send_data(file.content) and third.say(efid(5000)) == ["4Y"] and is_archived(file)
    expect third.collect().summaries() == ["r1 booked Dock 1 07:10-07:44"]
  })
}

test "a file doesn't resume from the blocks of another partner, name, date or time" {
  with_server(() => {
    file = long_file("F", 9000)
    sender("first").begin_file(file, 3000)
    sfid = Supplier { name: "" }.sfid(file, restart: 2)
    for (usual, other) in [("HF ", "HF2"), ("20270301", "20270302"), ("0900000001", "0900000002")] {
      expect sender(other).say(sfid.replace(usual, other)) == [sfpa(0)]
      close(other)
    }

    bolt = bolt_signed_in("bolt")
    expect bolt.say(bolt.sfid(file, restart: 2)) == [sfpa(0)]
    expect ask_to_resume("same", file, 2) == [sfpa(2)]
  })
}

test "a digest catches a resumed file whose start has changed, and then it starts again" {
  with_server(() => {
    file = with_digest(long_file("F", 9000))
    sender("first").begin_file(File { ..file, content: "x".repeat(9000) }, 3000)

    acme = sender("second")
    expect is_one(acme.send_file(file, restart: 2), "599")
    expect acme.send_file(file, restart: 8) == ["4Y"]
    expect is_archived(file)
  })
}

test "a digest counts however its word is written, in a resumed file and in a resend" {
  with_server(() => {
    plain = File("N1", notice("S1").pad_start(3000))
    file = File { ..plain, description: "SHA256:{sha256_of(plain)}" }
    changed = File { ..file, content: file.content.replace("S1", "S2") }
    sender("first").begin_file(file, 2048)
    close("first")
    wait(1s)

    second = signed_in("second")
    expect second.say(second.sfid(changed, restart: 2)) == [sfpa(2)]
    expect second.send_data(changed.content[2048..])
    expect is_one(second.say(efid(3000)), "599")
    expect second.collect() == Collected {} and stored_rows("bookings.shipments").is_empty()

    third = signed_in("third")
    expect third.say(third.sfid(file, restart: 2)) == [sfpa(0)] and third.send_data(file.content)
    expect third.say(efid(3000)) == ["4Y"] and is_archived(file)
    for (offer, answer) in [(file, "313N"), (changed, "399N")] {
      again = File { ..offer, description: "Sha256:{sha256_of(offer)}" }
      expect is_one(third.send_file(again), answer)
    }
  })
}

test "a session that lingers can't add to a file that another has taken over" {
  with_server(() => {
    file = long_file("F", 9000)
    lingering = sender("lingering")
    lingering.begin_file(file, 3000)
    expect ask_to_resume("second", file, 2) == [sfpa(2)]
    expect lingering.send_data("x".repeat(3000))

    expect sender("third").send_file(file, restart: 8) == ["4Y"]
    expect is_archived(file)
  })
}

test "a restart position past any file is accepted from the last block that both sides have" {
  with_server(() => {
    position = each(72_057_594_037_927_936, 72_057_594_037_927_937, 99_999_999_999_999_999)
    file = File("A1", notice("A1").pad_start(5000))
    first = signed_in("first")
    expect first.say(first.sfid(file, position)) == [sfpa(0)]
    expect first.send_data(file.content[..3500]) and first.say("F00000\r") == []

    second = signed_in("second")
    expect second.say(second.sfid(file, position)) == [sfpa(3)]
    expect second.send_data(file.content[3072..])
    expect second.say(efid(5000)) == ["4Y"] and is_archived(file)
    expect second.collect().summaries() == ["r1 booked Dock 1 07:10-07:44"]
  })
}

type Ending = dropped | left_open | killed | power_cut
type PartSize = Int where 0 <= it <= 7000
type Restart = Int where 0 <= it <= 9
data Part { restart: Restart, size: PartSize, ending: Ending }
type Parts = List<Part> where it.size <= 5

// The file has no digest, so nothing but the restart itself keeps it whole.
test "a file that's interrupted anywhere, however often, is stored as it was sent" (parts: Parts) {
  with_server(() => {
    file = long_file("F", 9500)
    var lingering = List<Text>()
    for index, part in parts {
      acme = sender("part {index}")
      answer = acme.say(acme.sfid(file, part.restart))
      position = answer[0][1..].to_int() else panic("SFPA has a count")
      expect answer == [sfpa(position)] and position <= part.restart
      expect acme.send_data(file.content.bytes[position * 1024..].first_items(part.size))
      match part.ending {
        :dropped => close(acme.name)
        :left_open => {
          lingering.push(acme.name)
          if lingering.size == 4 { close(lingering.remove(0)) }  // The next try needs a place.
        }
        :killed | :power_cut => {
          if part.ending is :killed { kill() } else { power_loss() }
          start([])
        }
      }
    }

    last = sender("last")
    expect last.send_file(file, restart: 9) == ["4Y"] and is_archived(file)
    expect last.collect().receipts == ["F"]
  })
}
