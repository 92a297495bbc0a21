// Sending replies, and how long each is owed.
import codec
import json
import sha256
import tasks
import server/scenarios { checkpoint, close, power_loss, start }
import ./helpers {
  ask_to_resume, long_file, names, notice, offered, owe_reply, respond, sender, sha256_of,
  try_to_send, visit, with_server,
}
import ./supplier {
  bolt_signed_in, Collected, eerp, efid, File, is_one, nerp, sfpa, signed_in, summary, Supplier,
}

with scenarios

// ## Offering replies

test "a reply is sent within the credit and the buffer size that were agreed" {
  with_server(() => {
    owe_reply("N1")
    (acme, sfid) = offered("acme", "00128BNYN002N")
    expect sfid[30..41] == "20270106120"
      and sfid[56..107] == "{"ACME".pad_end(25)}{"DEPOT".pad_end(25)}U"

    (first, second, end) = (acme.say(sfpa(0)), acme.say("C  "), acme.say("C  "))
    expect first.size == 2 and second.size == 2
    expect (first + second).all(buffer => buffer.starts_with("D") and buffer.size < 128)
    content = (first + second).map(buffer => buffer[1..]).join("")
    expect end == [efid(content.size)]
    expect sfid.ends_with("071sha256:{codec.hex(sha256.sha256(content))}")
  })
}

test "a reply is offered once in each session until its receipt arrives" {
  with_server(() => {
    owe_reply("N1")
    (_, sfid) = offered("dropped")
    close("dropped")

    (put_off, _) = offered("put off")
    expect put_off.say("312Y000") == ["R"]
    expect put_off.say("R") == ["F00000\r"]
    for answer in ["511000", "4N"] {
      (acme, again) = offered(answer)
      expect again == sfid and acme.read_reply() is not none
      expect acme.say(answer) == ["R"]
      expect acme.say(eerp(sfid).replace("20270106", "20270107")) == ["P"]
      expect acme.say(eerp(sfid).replace("DEPOT", "OTHER")) == ["P"]
      expect acme.say(eerp(sfid).replace("ACME", "BOLT")) == ["P"]
      expect acme.say(eerp(sfid).replace("SLOT-1 ", "SLOT-01")) == ["P"]
      expect acme.say(eerp(sfid).replace("SLOT", "SPOT")) == ["P"]
    }

    bolt = bolt_signed_in("bolt")
    for forged in [eerp(sfid), eerp(sfid).replace("ACME", "BOLT")] {
      expect bolt.say(forged) == ["P"]
    }

    expect bolt.collect() == Collected {}

    power_loss()
    start([])
    expect offered("after").1 == sfid
    last = signed_in("last")
    expect last.say(eerp(sfid)) == ["P"]
    expect last.say("R") == ["F00000\r"]
  })
}

test "a reply that's refused for good, or gets a negative receipt, is no longer owed" {
  with_server(() => {
    for name in ["N1", "N2", "N3"] { owe_reply(name) }
    (acme, _) = offered("acme")
    expect is_one(acme.say("313N000"), "HSLOT-2")
    third = acme.say("399N002no")[0]
    expect acme.read_reply() is not none
    expect acme.say("4N") == ["R"]
    expect acme.say(nerp(third, code: 34)) == ["P"]
    expect signed_in("later").collect() == Collected {}
  })
}

test "the log says why a partner didn't take a reply, and one that's put off is still owed" {
  with_server(() => {
    for name in ["N1", "N2", "N3"] { owe_reply(name) }
    (acme, _) = offered("acme")
    since = checkpoint()
    expect is_one(acme.say("312Y008too busy"), "HSLOT-2")
    expect acme.read_reply() is not none
    third = acme.say("511009bad count")[0]
    expect third.starts_with("HSLOT-3") and respond(acme, :accepts) == ["R"]
    expect acme.say(nerp(third, code: 34, reason: "not JSON")) == ["P"]

    expect names(visit(signed_in("next"))) == ["SLOT-1", "SLOT-2"]
    expect since.log_lines() == [
      `"ACME" refused SLOT-1 with code 12: "too busy"`,
      `"ACME" didn't keep SLOT-2, with code 11: "bad count"`,
      `"ACME" couldn't use SLOT-3, with code 34: "not JSON"`,
    ]
  })
}

// The partner calls it a duplicate because it's arriving in the other session, which then drops.
test "a reply that's put off in one session and dropped in another is still owed" {
  with_server(() => {
    owe_reply("N1")
    (_, sfid) = offered("dropped")
    expect offered("busy").0.say("313Y000") == ["R"]
    close("dropped")
    expect signed_in("later").say("R") == [sfid]
  })
}

test "a partner that asks for the turn gets it at once, and the other replies follow" {
  with_server(() => {
    for name in ["N1", "N2"] { owe_reply(name) }
    (acme, _) = offered("acme")
    expect acme.read_reply() is not none
    expect acme.say("4Y") == ["R"]
    expect is_one(acme.say("R"), "HSLOT-2")
    expect is_one(acme.say(sfpa(1)), "F02")
  })
}

test "a reply is still owed to a partner that answers it out of turn" {
  with_server(() => {
    owe_reply("N1")
    (no_credit, sfid) = offered("no credit", "00128BNYN001N")
    expect is_one(no_credit.say(sfpa(0)), "D")
    expect is_one(no_credit.say("4N"), "F02")

    (no_end, _) = offered("no end")
    expect no_end.read_reply() is not none
    expect is_one(no_end.say(eerp(sfid)), "F02")
    expect offered("later").1 == sfid
  })
}

// Returns all that BOLT hears as it sends a file, and tries to get at ACME's. Its truck goes to
// the other dock, since a slot can't help showing when a dock is taken.
fn heard_by_bolt() -> List<Text> {
  bolt = bolt_signed_in("bolt")
  heard = bolt.say(bolt.sfid(long_file("PART", 9000), restart: 2))
    + bolt.say(efid(2048))
    + bolt.say(bolt.sfid(File("N1", notice("S1"))).replace("BOLT", "ACME"))
    + bolt.send_file(File("N1", notice("S1", pallets: 5)))
  collected = bolt.collect()
  heard + collected.receipts + collected.replies
}

test "a partner hears the same whatever another has sent, and takes nothing that's owed to it" {
  with_server(() => {
    has_acme_sent = each(false, true)
    if has_acme_sent {
      sender("part").begin_file(long_file("PART", 9000), 3000)
      expect sender("whole").send_file(File("N1", notice("S1"))) == ["4Y"]
    }

    reply = json.object()
      .put("file", "N1")
      .put("sha256", sha256_of(File("N1", notice("S1", pallets: 5))))
      .put("status", "booked")
      .put("shipment", "S1")
      .put("revision", 1)
      .put("dock", "Van bay")
      .put("start", "2027-01-12T07:10:00.000Z")
      .put("end", "2027-01-12T07:30:00.000Z")
      .finish()
    expect heard_by_bolt() == [
      sfpa(0),
      "511033that isn't how many bytes arrived",
      "303N037a partner can only send its own files",
      "4Y",
      "N1",
      "{reply}\n",
    ]

    if has_acme_sent {
      collected = signed_in("acme").collect()
      expect collected.receipts == ["N1"]
      expect collected.summaries() == ["r1 booked Dock 1 07:10-07:44"]
      expect ask_to_resume("resumed", long_file("PART", 9000), 2) == [sfpa(2)]
    }
  })
}

// ## Races and faults

test "sessions that collect at once lose nothing between them" {
  with_server(() => {
    for name in ["N1", "N2"] { expect try_to_send(name, File(name, notice(name))) == ["4Y"] }
    both = simulate(only: [], () => tasks.map_index(2, i => signed_in("{i}").collect()))
    expect Set.of(both[0].receipts + both[1].receipts) == Set.of(["N1", "N2"])
    expect Set.of(both[0].replies + both[1].replies).size == 2
    expect signed_in("later").collect() == Collected {}
  })
}

// Whatever a first try at collecting gets, a second gets the rest.
fn check_collecting(collect: fn(Supplier) -> Collected) {
  expect try_to_send("sender", File("N1", notice("S1"))) == ["4Y"]
  first = collect(signed_in("first"))

  second = signed_in("second").collect()
  expect Set.of(first.receipts + second.receipts) == Set.of(["N1"])
  expect Set.of(first.replies + second.replies).keys() is [only]
    and summary(only) == "r1 booked Dock 1 07:10-07:44"
  expect signed_in("third").collect() == Collected {}
}

test "whatever fails while a partner collects, it gets its receipt and its reply in the end" {
  with_server(() => check_collecting(acme => simulate(() => acme.collect())))
}

test "a reply is still owed if the connection is reset just behind its offer" {
  faults = "random_fault(step, 1), random_fault(step, 4), order(4273010208), dice(790793936453)"
  with_server(() => check_collecting(acme => simulate(replay: faults, () => acme.collect())))
}
