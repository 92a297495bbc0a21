// These tests run the real main on a simulated network, disk and clock.
import codec
import json
import runtime
import sha256
import tasks
import server/scenarios {
  checkpoint, close, kill, power_loss, send_sigterm, set_disk_fault, start, stored_rows, wait,
  write_bytes,
}
import ./scenes/helpers {
  ask_to_resume, demo_config, Exit, four_sessions, is_archived, leave, long_file, names, notice,
  offered, old_reply, owe_reply, respond, Response, restart_on_old_store, restart_with, retirement,
  retirements, sender, sha256_of, submit, try_to_send, try_to_start, visit, with_server,
}
import ./scenes/supplier {
  bolt_signed_in, Collected, eerp, efid, File, framed, is_one, sfpa, signed_in, summary, Supplier,
}

with scenarios

// ## Slots and replies

test "a reply is sent within the credit and the buffer size that were agreed" {
  with_server(() => {
    owe_reply("N1")
    (acme, sfid) = offered("acme", "00128BNYN002N")
    expect sfid[30..41] == "20270106120"
      and sfid[56..107] == "{"ACME".pad_end(25)}{"DEPOT".pad_end(25)}U"

    (first, second, end) = (acme.say(sfpa(0)), acme.say("C  "), acme.say("C  "))
    expect first.size == 2 and second.size == 2
    expect (first + second).all(buffer => buffer.starts_with("D") and buffer.size < 128)
    content = (first + second).map(buffer => buffer[1..]).join("")
    expect end == [efid(content.size)]
    expect sfid.ends_with("071sha256:{codec.hex(sha256.sha256(content))}")
  })
}

test "a reply is offered once in each session until its receipt arrives" {
  with_server(() => {
    owe_reply("N1")
    (_, sfid) = offered("dropped")
    close("dropped")

    (put_off, _) = offered("put off")
    expect put_off.say("312Y000") == ["R"]
    expect put_off.say("R") == ["F00000\r"]
    for answer in ["511000", "4N"] {
      (acme, again) = offered(answer)
      expect again == sfid and acme.read_reply() is not none
      expect acme.say(answer) == ["R"]
      expect acme.say(eerp(sfid).replace("20270106", "20270107")) == ["P"]
      expect acme.say(eerp(sfid).replace("DEPOT", "OTHER")) == ["P"]
      expect acme.say(eerp(sfid).replace("ACME", "BOLT")) == ["P"]
      expect acme.say(eerp(sfid).replace("SLOT-1 ", "SLOT-01")) == ["P"]
      expect acme.say(eerp(sfid).replace("SLOT", "SPOT")) == ["P"]
    }

    bolt = bolt_signed_in("bolt")
    for forged in [eerp(sfid), eerp(sfid).replace("ACME", "BOLT")] {
      expect bolt.say(forged) == ["P"]
    }

    expect bolt.collect() == Collected {}

    power_loss()
    start([])
    expect offered("after").1 == sfid
    last = signed_in("last")
    expect last.say(eerp(sfid)) == ["P"]
    expect last.say("R") == ["F00000\r"]
  })
}

test "a reply that's refused for good, or gets a negative receipt, is no longer owed" {
  with_server(() => {
    for name in ["N1", "N2", "N3"] { owe_reply(name) }
    (acme, _) = offered("acme")
    expect is_one(acme.say("313N000"), "HSLOT-2")
    third = acme.say("399N002no")[0]
    expect acme.read_reply() is not none
    expect acme.say("4N") == ["R"]
    (us, them) = (third[56..81], third[81..106])
    expect acme.say("N{third[1..30]}   {third[30..48]}{them}{us}{us}34000\0\0\0\0") == ["P"]
    expect signed_in("later").collect() == Collected {}
  })
}

// The partner calls it a duplicate because it's arriving in the other session, which then drops.
test "a reply that's put off in one session and dropped in another is still owed" {
  with_server(() => {
    owe_reply("N1")
    (_, sfid) = offered("dropped")
    expect offered("busy").0.say("313Y000") == ["R"]
    close("dropped")
    expect signed_in("later").say("R") == [sfid]
  })
}

test "a partner that asks for the turn gets it at once, and the other replies follow" {
  with_server(() => {
    for name in ["N1", "N2"] { owe_reply(name) }
    (acme, _) = offered("acme")
    expect acme.read_reply() is not none
    expect acme.say("4Y") == ["R"]
    expect is_one(acme.say("R"), "HSLOT-2")
    expect is_one(acme.say(sfpa(1)), "F02")
  })
}

test "a reply is still owed to a partner that answers it out of turn" {
  with_server(() => {
    owe_reply("N1")
    (no_credit, sfid) = offered("no credit", "00128BNYN001N")
    expect is_one(no_credit.say(sfpa(0)), "D")
    expect is_one(no_credit.say("4N"), "F02")

    (no_end, _) = offered("no end")
    expect no_end.read_reply() is not none
    expect is_one(no_end.say(eerp(sfid)), "F02")
    expect offered("later").1 == sfid
  })
}

// Returns all that BOLT hears as it sends a file, and tries to get at ACME's. Its truck goes to
// the other dock, since a slot can't help showing when a dock is taken.
fn heard_by_bolt() -> List<Text> {
  bolt = bolt_signed_in("bolt")
  heard = bolt.say(bolt.sfid(long_file("PART", 9000), restart: 2))
    + bolt.say(efid(2048))
    + bolt.say(bolt.sfid(File("N1", notice("S1"))).replace("BOLT", "ACME"))
    + bolt.send_file(File("N1", notice("S1", pallets: 5)))
  collected = bolt.collect()
  heard + collected.receipts + collected.replies
}

test "a partner hears the same whatever another has sent, and takes nothing that's owed to it" {
  with_server(() => {
    has_acme_sent = each(false, true)
    if has_acme_sent {
      sender("part").begin_file(long_file("PART", 9000), 3000)
      expect sender("whole").send_file(File("N1", notice("S1"))) == ["4Y"]
    }

    reply = json.object()
      .put("file", "N1")
      .put("sha256", sha256_of(File("N1", notice("S1", pallets: 5))))
      .put("status", "booked")
      .put("shipment", "S1")
      .put("revision", 1)
      .put("dock", "Van bay")
      .put("start", "2027-01-12T07:10:00.000Z")
      .put("end", "2027-01-12T07:30:00.000Z")
      .finish()
    expect heard_by_bolt() == [
      sfpa(0),
      "511033that isn't how many bytes arrived",
      "303N037a partner can only send its own files",
      "4Y",
      "N1",
      "{reply}\n",
    ]

    if has_acme_sent {
      collected = signed_in("acme").collect()
      expect collected.receipts == ["N1"]
      expect collected.summaries() == ["r1 booked Dock 1 07:10-07:44"]
      expect ask_to_resume("resumed", long_file("PART", 9000), 2) == [sfpa(2)]
    }
  })
}

// ## Races and faults

test "sessions that collect at once lose nothing between them" {
  with_server(() => {
    for name in ["N1", "N2"] { expect try_to_send(name, File(name, notice(name))) == ["4Y"] }
    both = simulate(only: [], () => tasks.map_index(2, i => signed_in("{i}").collect()))
    expect Set.of(both[0].receipts + both[1].receipts) == Set.of(["N1", "N2"])
    expect Set.of(both[0].replies + both[1].replies).size == 2
    expect signed_in("later").collect() == Collected {}
  })
}

// Whatever a first try at collecting gets, a second gets the rest.
fn check_collecting(collect: fn(Supplier) -> Collected) {
  expect try_to_send("sender", File("N1", notice("S1"))) == ["4Y"]
  first = collect(signed_in("first"))

  second = signed_in("second").collect()
  expect Set.of(first.receipts + second.receipts) == Set.of(["N1"])
  expect Set.of(first.replies + second.replies).keys() is [only]
    and summary(only) == "r1 booked Dock 1 07:10-07:44"
  expect signed_in("third").collect() == Collected {}
}

test "whatever fails while a partner collects, it gets its receipt and its reply in the end" {
  with_server(() => check_collecting(acme => simulate(() => acme.collect())))
}

test "a reply is still owed if the connection is reset just behind its offer" {
  faults = "random_fault(step, 1), random_fault(step, 4), order(4273010208), dice(790793936453)"
  with_server(() => check_collecting(acme => simulate(replay: faults, () => acme.collect())))
}

// ## The limit on offers

test "the server exits with 2 for a bad max_offers" {
  with_server(() => {
    for limit in ["0", "101", "1.5", `"2"`] {
      expect try_to_start(demo_config(max_offers: limit)) == 2
    }

    for limit in ["100", "null"] {
      restart_with(demo_config(max_offers: limit))
      expect signed_in(limit).say("R") == ["F00000\r"]
    }
  })
}

test "a count rises only under max_offers, and is stored only for as long as its reply is owed" {
  (limit, count) = each(("null", 0), ("5", 1))
  with_server(demo_config(max_offers: limit), () => {
    owe_reply("N1")
    (acme, sfid) = offered("acme")
    expect stored_rows("offers").map(row => row.value) == ["\{\"count\":{count}}"]
    if each(false, true) {
      expect acme.say("399N000") == ["R"]
    } else {
      expect signed_in("other").say(eerp(sfid)) == ["P"]
    }

    expect stored_rows("offers").is_empty()
  })
}

test "each reply is offered max_offers times, and without that setting in every session" {
  with_server(demo_config(max_offers: "2"), () => {
    since = checkpoint()
    first = visit(signed_in("first"), ["A1"])
    second = visit(signed_in("second"), ["A2"])
    expect names(first) == ["SLOT-1"] and names(second) == ["SLOT-1", "SLOT-2"]
    expect second[0] == first[0]
    expect visit(signed_in("third")) == [second[1]]
    expect signed_in("fourth").say("R") == ["F00000\r"]

    bolts = visit(bolt_signed_in("bolt 1"), ["B1"])
    expect names(bolts) == ["SLOT-1"] and bolts[0].content.contains("B1")
    for count in 2..=5 { expect visit(bolt_signed_in("bolt {count}")) == bolts }
    expect retirements(since) == [retirement(1, count: 2), retirement(2, count: 2)]
  })
}

test "a reply's count outlasts a crash, and so does its retirement" {
  with_server(demo_config(max_offers: "2"), () => {
    is_power_cut = each(false, true)
    expect names(visit(signed_in("first"), ["A1"])) == ["SLOT-1"]
    if is_power_cut { power_loss() } else { kill() }
    start([])
    expect names(visit(signed_in("second"))) == ["SLOT-1"]
    if is_power_cut { power_loss() } else { kill() }
    start([])
    expect visit(signed_in("third")) == []
  })
}

test "an offer counts, and can be the last, however the partner answers it" {
  with_server(demo_config(max_offers: "3"), () => {
    since = checkpoint()
    owe_reply("A1")
    for index, response in [Response.asks_retry, :refuses_end, each(Response.all)] {
      expect retirements(since) == []
      (acme, _) = offered("session {index}")
      expect respond(acme, response) == ["R"] and acme.say("R") == ["F00000\r"]
    }

    expect visit(signed_in("fourth")) == []
    expect retirements(since) == [retirement(1, count: 3)] and stored_rows("offers").is_empty()
  })
}

test "a receipt or a refusal for good ends a reply with no line, and a late receipt is answered" {
  with_server(demo_config(max_offers: "2"), () => {
    (first, since) = (signed_in("first"), checkpoint())
    for name in ["A1", "A2", "A3"] { expect first.send_file(File(name, notice(name))) == ["4Y"] }
    for said in ["R", "P", "P"] { expect is_one(first.say(said), "E") }
    sfid = first.say("P")[0]
    for next in ["HSLOT-2", "HSLOT-3", "R"] { expect is_one(respond(first, :accepts), next) }
    expect first.say(eerp(sfid)) == ["P"] and visit(first) == []

    (second, refused) = offered("second")
    last = second.say("399N000")[0]
    expect refused.starts_with("HSLOT-2") and last.starts_with("HSLOT-3")
    expect respond(second, :accepts) == ["R"] and visit(second) == []

    third = signed_in("third")
    expect third.say(eerp(last)) == ["P"] and visit(third) == []
    expect retirements(since) == [retirement(3, count: 2)]
  })
}

test "a session that only sends uses up no offer" {
  with_server(demo_config(max_offers: "1"), () => {
    owe_reply("A1")
    for name in ["second", "third"] { expect visit(sender(name)) == [] }
    expect names(visit(signed_in("fourth"))) == ["SLOT-1"]
    expect visit(signed_in("fifth")) == []
  })
}

test "the server's own receipts have no limit" {
  with_server(demo_config(max_offers: "1"), () => {
    file = File("A1", notice("A1"))
    expect sender("sender").send_file(file) == ["4Y"]
    for name in ["first", "second", "third"] {
      acme = signed_in(name)
      expect acme.say("R") == [acme.eerp_for(file)]
      close(name)
    }
  })
}

test "an old reply starts at 0, and a new setting neither retires it nor brings it back" {
  with_server(demo_config(max_offers: "5"), () => {
    restart_on_old_store()
    since = checkpoint()
    for name in ["first", "second", "third"] {
      expect visit(signed_in(name)).map(reply => reply.content) == ["{old_reply}\n"]
    }

    restart_with(demo_config(max_offers: "2"))
    expect retirements(since) == [] and names(visit(signed_in("fourth"))) == ["SLOT-1"]
    restart_with(demo_config())
    expect visit(signed_in("fifth")) == [] and retirements(since) == [retirement(1, count: 4)]
  })
}

test "a count stands still while there's no max_offers" {
  with_server(demo_config(max_offers: "3"), () => {
    since = checkpoint()
    first = visit(signed_in("first"), ["A1"])
    for index, limit in ["null", "null", "null", "3", "3"] {
      restart_with(demo_config(max_offers: limit))
      expect visit(signed_in("session {index}")) == first
    }

    expect visit(signed_in("last")) == [] and retirements(since) == [retirement(1, count: 3)]
  })
}

test "a retired reply leaves its file and its slot, and a resend gets that slot under a new name" {
  with_server(demo_config(max_offers: "1"), () => {
    file = File("A1", notice("A1"))
    expect names(visit(signed_in("first"), ["A1"])) == ["SLOT-1"]
    second = signed_in("second")
    expect is_one(second.send_file(file), "313N") and visit(second) == [] and is_archived(file)

    third = signed_in("third")
    expect third.send_file(File { ..file, name: "AGAIN" }) == ["4Y"]
    again = visit(third)
    expect names(again) == ["SLOT-2"]
      and summary(again[0].content) == "r1 booked Dock 1 07:10-07:44"
    expect submit(notice("B1"), is_bolt: true) == "r1 booked Dock 1 07:44-08:18"
  })
}

test "a last offer that's cut short counts, but leaves its reply owed" {
  with_server(demo_config(max_offers: "1"), () => {
    since = checkpoint()
    owe_reply("A1")
    has_read = each(false, true)
    for exit in Exit.all {
      (acme, _) = offered(exit.name)
      if has_read { expect acme.read_reply() is not none }
      leave(acme, exit)
    }

    (crashed, _) = offered("crashed")
    if has_read { expect crashed.read_reply() is not none }
    if each(false, true) { power_loss() } else { send_sigterm() }
    start([])
    expect retirements(since) == [] and names(visit(signed_in("whole"))) == ["SLOT-1"]
    expect visit(signed_in("later")) == [] and retirements(since) == [retirement(1, count: 6)]
  })
}

test "sessions that race may pass the limit, but lose no count and log one line" {
  with_server(demo_config(max_offers: "2"), () => {
    since = checkpoint()
    owe_reply("A1")
    racers = four_sessions("racer")
    taken = simulate(only: [], () => tasks.map(racers, racer => visit(racer)))
    count = taken.sum(replies => replies.size)
    expect taken.all(replies => replies.size <= 1) and count >= 2
    expect visit(signed_in("later")) == [] and retirements(since) == [retirement(1, count)]
    expect stored_rows("offers").is_empty()
  })
}

test "of offers that overlap, only one that reached the limit retires the reply" {
  with_server(demo_config(max_offers: "2"), () => {
    since = checkpoint()
    owe_reply("A1")
    held = List.filled_by(4, i => offered("session {i}").0)
    expect respond(held[0], :asks_retry) == ["R"]
    close(held[1].name)
    expect retirements(since) == []
    expect respond(held[2], :accepts) == ["R"] and retirements(since) == [retirement(1, count: 4)]
    expect visit(signed_in("later")) == []

    // An offer that was already made is still carried through.
    expect respond(held[3], :accepts) == ["R"] and retirements(since) == [retirement(1, count: 4)]
  })
}

test "a reply whose receipt overtakes its last offer gets no line, and leaves no count" {
  with_server(demo_config(max_offers: "2"), () => {
    since = checkpoint()
    sfid = visit(signed_in("first"), ["A1"])[0].sfid
    (last, other) = (signed_in("last"), signed_in("other"))
    if each(false, true) {
      expect last.say("R") == [sfid] and other.say(eerp(sfid)) == ["P"]
    } else {
      // The receipt is still being saved as the offer is made.
      set_disk_fault(:slow(1s))
      _ = write_bytes(other.name, framed(eerp(sfid)), 10ms)
      expect last.say("R") == [sfid] and other.write([]) == ["P"]
    }

    expect respond(last, :accepts) == ["R"] and visit(signed_in("later")) == []
    expect retirements(since) == [] and stored_rows("offers").is_empty()
  })
}

test "a session ends with 08 if its offer can't be counted, and the reply is still owed" {
  with_server(demo_config(max_offers: "1"), () => {
    owe_reply("A1")
    acme = signed_in("acme")
    set_disk_fault(:full)
    expect acme.say("R").map(buffer => buffer[..3]) == ["HSL", "F08"]
    set_disk_fault(:ok)
    wait(5s)
    expect names(visit(signed_in("later"))) == ["SLOT-1"]
  })
}

test "when memory is too full for a new file, partners still collect, and offers still count" {
  with_server(demo_config(max_offers: "2"), () => {
    for caller in [signed_in("acme"), bolt_signed_in("bolt")] {
      expect caller.send_file(File("N1", notice("S1"))) == ["4Y"]
      expect caller.say("F00000\r") == []
    }

    runtime.simulate_memory_shortage(true)
    expect is_one(try_to_send("too late", long_file("F", 1)), "F08")

    (first, since) = (signed_in("first"), checkpoint())
    expect is_one(first.say("R"), "EN1") and is_one(first.say("P"), "HSLOT-1")
    reply = first.read_reply() else panic("the reply follows its offer")
    expect summary(reply) == "r1 booked Dock 1 07:10-07:44"
    expect first.say("4N") == ["R"] and visit(first) == []
    expect visit(signed_in("second")).map(taken => taken.content) == [reply]
    expect visit(signed_in("third")) == [] and retirements(since) == [retirement(1, count: 2)]
    for count in 1..=3 {
      expect names(visit(bolt_signed_in("bolt {count}"))) == ["SLOT-1"]
    }
  })
}

test "however high its count gets, a reply can be ended in any way while memory is full" {
  with_server(demo_config(max_offers: "100"), () => {
    since = checkpoint()
    for name in ["A1", "A2", "A3"] { owe_reply(name) }
    runtime.simulate_memory_shortage(true)
    for count in 1..=130 { close(offered("dropped {count}").0.name) }

    (acme, _) = offered("last")
    second = respond(acme, :accepts)[0]
    expect second.starts_with("HSLOT-2") and retirements(since) == [retirement(1, count: 131)]
    expect is_one(respond(acme, :accepts), "HSLOT-3")
    expect acme.say("399N000") == ["R"] and acme.say(eerp(second)) == ["P"]
    expect visit(signed_in("later")) == [] and stored_rows("offers").is_empty()
  })
}

type Progress = not_sent | sent | answered

// Accepts the one reply that's owed, as far as the server lets it. Returns how far that was.
fn try_to_accept(caller: Supplier) -> Progress {
  if not is_one(caller.say("R"), "HSLOT-1") or caller.read_reply() is none { return :not_sent }
  if caller.say("4N") == ["R"] { :answered } else { :sent }
}

test "whatever fails in a last offer, the reply isn't lost, and once it's retired it stays so" {
  with_server(demo_config(max_offers: "1"), () => {
    owe_reply("A1")
    acme = signed_in("first")
    progress = simulate(() => try_to_accept(acme))
    power_loss()
    start([])

    second = names(visit(signed_in("second")))
    match progress {
      :not_sent => expect second == ["SLOT-1"]
      :sent => expect second == ["SLOT-1"] or second == []
      :answered => expect second == []
    }

    expect visit(signed_in("third")) == [] and stored_rows("offers").is_empty()
  })
}

type SmallLimit = Int where 1 <= it <= 3
type OfferStep = sends | collects(Response) | drops | confirms(which: u8) | restarts(SmallLimit?)
type OfferSteps = List<OfferStep> where it.size <= 12

test "offers and the log match a plain model, whatever the partner, config and memory do" (
  steps: OfferSteps,
  is_memory_full: Bool,
) {
  with_server(demo_config(max_offers: "2"), () => {
    since = checkpoint()
    var limit: Int? = 2, sent = 0, sfids = List<(Int, Text)>(), lines = List<Text>()
    var counts = Map<Int, Int>()  // for each reply that's owed
    for index, step in [OfferStep.sends, :sends] + steps + [OfferStep.collects(:accepts)] {
      runtime.simulate_memory_shortage(is_memory_full and step is not (:sends | :restarts(_)))
      acme = signed_in("session {index}")
      match step {
        :sends => {
          sent += 1
          owe_reply("A{sent}")
          counts[sent] = 0
        }
        :collects(_) | :drops => {
          var heard = acme.say("R")
          for number in counts.keys() {
            expect is_one(heard, "HSLOT-{number} ")
            sfids.push((number, heard[0]))
            if limit is not none { counts.increment(number) }
            :collects(response) = step else break
            heard = respond(acme, response)
            if heard == ["R"] { heard = acme.say("R") }
            if limit is some(most) and counts.get(number) is some(count) and count >= most {
              lines.push(retirement(number, count))
              counts.retain((owed, _) => owed != number)
            }
          }

          expect step is :drops or heard == ["F00000\r"]
        }
        :confirms(which) => if not sfids.is_empty() {
          (number, sfid) = sfids[Int(which) % sfids.size]
          expect acme.say(eerp(sfid)) == ["P"]
          counts.retain((owed, _) => owed != number)
        }
        :restarts(setting) => {
          limit = setting
          kill()
          restart_with(
            demo_config(max_offers: if setting is some(most) { "{most}" } else { "null" })
          )
        }
      }

      close(acme.name)
      expect retirements(since) == lines
    }
  })
}
