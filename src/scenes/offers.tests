// max_offers, which retires the replies of a supplier that sends no receipts.
import runtime
import tasks
import server/scenarios {
  checkpoint, close, kill, power_loss, send_sigterm, set_disk_fault, start, stored_rows, wait,
  write_bytes,
}
import ./helpers {
  demo_config, Exit, four_sessions, is_archived, leave, names, notice, offered, old_reply,
  owe_reply, respond, Response, restart_on_old_store, restart_with, retirement, retirements, sender,
  submit, try_to_start, visit, with_server,
}
import ./supplier { bolt_signed_in, eerp, File, framed, is_one, signed_in, summary, Supplier }

with scenarios

// ## Counting and retiring

test "the server exits with 2 for a bad max_offers" {
  with_server(() => {
    for limit in ["0", "101", "1.5", `"2"`] {
      expect try_to_start(demo_config(max_offers: limit)) == 2
    }

    for limit in ["100", "null"] {
      restart_with(demo_config(max_offers: limit))
      expect signed_in(limit).say("R") == ["F00000\r"]
    }
  })
}

test "a count rises only under max_offers, and is stored only for as long as its reply is owed" {
  (limit, count) = each(("null", 0), ("5", 1))
  with_server(demo_config(max_offers: limit), () => {
    owe_reply("N1")
    (acme, sfid) = offered("acme")
    expect stored_rows("offers").map(row => row.value) == ["\{\"count\":{count}}"]
    if each(false, true) {
      expect acme.say("399N000") == ["R"]
    } else {
      expect signed_in("other").say(eerp(sfid)) == ["P"]
    }

    expect stored_rows("offers").is_empty()
  })
}

test "each reply is offered max_offers times, and without that setting in every session" {
  with_server(demo_config(max_offers: "2"), () => {
    since = checkpoint()
    first = visit(signed_in("first"), ["A1"])
    second = visit(signed_in("second"), ["A2"])
    expect names(first) == ["SLOT-1"] and names(second) == ["SLOT-1", "SLOT-2"]
    expect second[0] == first[0]
    expect visit(signed_in("third")) == [second[1]]
    expect signed_in("fourth").say("R") == ["F00000\r"]

    bolts = visit(bolt_signed_in("bolt 1"), ["B1"])
    expect names(bolts) == ["SLOT-1"] and bolts[0].content.contains("B1")
    for count in 2..=5 { expect visit(bolt_signed_in("bolt {count}")) == bolts }
    expect retirements(since) == [retirement(1, count: 2), retirement(2, count: 2)]
  })
}

test "a reply's count outlasts a crash, and so does its retirement" {
  with_server(demo_config(max_offers: "2"), () => {
    is_power_cut = each(false, true)
    expect names(visit(signed_in("first"), ["A1"])) == ["SLOT-1"]
    if is_power_cut { power_loss() } else { kill() }
    start([])
    expect names(visit(signed_in("second"))) == ["SLOT-1"]
    if is_power_cut { power_loss() } else { kill() }
    start([])
    expect visit(signed_in("third")) == []
  })
}

test "an offer counts, and can be the last, however the partner answers it" {
  with_server(demo_config(max_offers: "3"), () => {
    since = checkpoint()
    owe_reply("A1")
    for index, response in [Response.asks_retry, :refuses_end, each(Response.all)] {
      expect retirements(since) == []
      (acme, _) = offered("session {index}")
      expect respond(acme, response) == ["R"] and acme.say("R") == ["F00000\r"]
    }

    expect visit(signed_in("fourth")) == []
    expect retirements(since) == [retirement(1, count: 3)] and stored_rows("offers").is_empty()
  })
}

test "a receipt or a refusal for good ends a reply with no line, and a late receipt is answered" {
  with_server(demo_config(max_offers: "2"), () => {
    (first, since) = (signed_in("first"), checkpoint())
    for name in ["A1", "A2", "A3"] { expect first.send_file(File(name, notice(name))) == ["4Y"] }
    for said in ["R", "P", "P"] { expect is_one(first.say(said), "E") }
    sfid = first.say("P")[0]
    for next in ["HSLOT-2", "HSLOT-3", "R"] { expect is_one(respond(first, :accepts), next) }
    expect first.say(eerp(sfid)) == ["P"] and visit(first) == []

    (second, refused) = offered("second")
    last = second.say("399N000")[0]
    expect refused.starts_with("HSLOT-2") and last.starts_with("HSLOT-3")
    expect respond(second, :accepts) == ["R"] and visit(second) == []

    third = signed_in("third")
    expect third.say(eerp(last)) == ["P"] and visit(third) == []
    expect retirements(since) == [retirement(3, count: 2)]
  })
}

test "a session that only sends uses up no offer" {
  with_server(demo_config(max_offers: "1"), () => {
    owe_reply("A1")
    for name in ["second", "third"] { expect visit(sender(name)) == [] }
    expect names(visit(signed_in("fourth"))) == ["SLOT-1"]
    expect visit(signed_in("fifth")) == []
  })
}

test "the server's own receipts have no limit" {
  with_server(demo_config(max_offers: "1"), () => {
    file = File("A1", notice("A1"))
    expect sender("sender").send_file(file) == ["4Y"]
    for name in ["first", "second", "third"] {
      acme = signed_in(name)
      expect acme.say("R") == [acme.eerp_for(file)]
      close(name)
    }
  })
}

test "an old reply starts at 0, and a new setting neither retires it nor brings it back" {
  with_server(demo_config(max_offers: "5"), () => {
    restart_on_old_store()
    since = checkpoint()
    for name in ["first", "second", "third"] {
      expect visit(signed_in(name)).map(reply => reply.content) == ["{old_reply}\n"]
    }

    restart_with(demo_config(max_offers: "2"))
    expect retirements(since) == [] and names(visit(signed_in("fourth"))) == ["SLOT-1"]
    restart_with(demo_config())
    expect visit(signed_in("fifth")) == [] and retirements(since) == [retirement(1, count: 4)]
  })
}

test "a count stands still while there's no max_offers" {
  with_server(demo_config(max_offers: "3"), () => {
    since = checkpoint()
    first = visit(signed_in("first"), ["A1"])
    for index, limit in ["null", "null", "null", "3", "3"] {
      restart_with(demo_config(max_offers: limit))
      expect visit(signed_in("session {index}")) == first
    }

    expect visit(signed_in("last")) == [] and retirements(since) == [retirement(1, count: 3)]
  })
}

test "a retired reply leaves its file and its slot, and a resend gets that slot under a new name" {
  with_server(demo_config(max_offers: "1"), () => {
    file = File("A1", notice("A1"))
    expect names(visit(signed_in("first"), ["A1"])) == ["SLOT-1"]
    second = signed_in("second")
    expect is_one(second.send_file(file), "313N") and visit(second) == [] and is_archived(file)

    third = signed_in("third")
    expect third.send_file(File { ..file, name: "AGAIN" }) == ["4Y"]
    again = visit(third)
    expect names(again) == ["SLOT-2"]
      and summary(again[0].content) == "r1 booked Dock 1 07:10-07:44"
    expect submit(notice("B1"), is_bolt: true) == "r1 booked Dock 1 07:44-08:18"
  })
}

test "a last offer that's cut short counts, but leaves its reply owed" {
  with_server(demo_config(max_offers: "1"), () => {
    since = checkpoint()
    owe_reply("A1")
    has_read = each(false, true)
    for exit in Exit.all {
      (acme, _) = offered(exit.name)
      if has_read { expect acme.read_reply() is not none }
      leave(acme, exit)
    }

    (crashed, _) = offered("crashed")
    if has_read { expect crashed.read_reply() is not none }
    if each(false, true) { power_loss() } else { send_sigterm() }
    start([])
    expect retirements(since) == [] and names(visit(signed_in("whole"))) == ["SLOT-1"]
    expect visit(signed_in("later")) == [] and retirements(since) == [retirement(1, count: 6)]
  })
}

// ## Races and faults

test "sessions that race may pass the limit, but lose no count and log one line" {
  with_server(demo_config(max_offers: "2"), () => {
    since = checkpoint()
    owe_reply("A1")
    racers = four_sessions("racer")
    taken = simulate(only: [], () => tasks.map(racers, racer => visit(racer)))
    count = taken.sum(replies => replies.size)
    expect taken.all(replies => replies.size <= 1) and count >= 2
    expect visit(signed_in("later")) == [] and retirements(since) == [retirement(1, count)]
    expect stored_rows("offers").is_empty()
  })
}

test "of offers that overlap, only one that reached the limit retires the reply" {
  with_server(demo_config(max_offers: "2"), () => {
    since = checkpoint()
    owe_reply("A1")
    held = List.filled_by(4, i => offered("session {i}").0)
    expect respond(held[0], :asks_retry) == ["R"]
    close(held[1].name)
    expect retirements(since) == []
    expect respond(held[2], :accepts) == ["R"] and retirements(since) == [retirement(1, count: 4)]
    expect visit(signed_in("later")) == []

    // An offer that was already made is still carried through.
    expect respond(held[3], :accepts) == ["R"] and retirements(since) == [retirement(1, count: 4)]
  })
}

test "a session that's partway through its offers skips a reply that another has retired" {
  with_server(demo_config(max_offers: "1"), () => {
    since = checkpoint()
    for name in ["A1", "A2"] { owe_reply(name) }
    (first, sfid) = offered("first")
    expect sfid.starts_with("HSLOT-1 ")
    expect names(visit(signed_in("second"))) == ["SLOT-1", "SLOT-2"]

    expect respond(first, :asks_retry) == ["R"] and first.say("R") == ["F00000\r"]
    expect retirements(since) == [retirement(1, count: 2), retirement(2, count: 1)]
  })
}

test "a reply whose receipt overtakes its last offer gets no line, and leaves no count" {
  with_server(demo_config(max_offers: "2"), () => {
    since = checkpoint()
    sfid = visit(signed_in("first"), ["A1"])[0].sfid
    (last, other) = (signed_in("last"), signed_in("other"))
    if each(false, true) {
      expect last.say("R") == [sfid] and other.say(eerp(sfid)) == ["P"]
    } else {
      // The receipt is still being saved as the offer is made.
      set_disk_fault(:slow(1s))
      _ = write_bytes(other.name, framed(eerp(sfid)), 10ms)
      expect last.say("R") == [sfid] and other.write([]) == ["P"]
    }

    expect respond(last, :accepts) == ["R"] and visit(signed_in("later")) == []
    expect retirements(since) == [] and stored_rows("offers").is_empty()
  })
}

test "a session ends with 08 if its offer can't be counted, and the reply is still owed" {
  with_server(demo_config(max_offers: "1"), () => {
    owe_reply("A1")
    acme = signed_in("acme")
    set_disk_fault(:full)
    expect acme.say("R").map(buffer => buffer[..3]) == ["HSL", "F08"]
    set_disk_fault(:ok)
    wait(5s)
    expect names(visit(signed_in("later"))) == ["SLOT-1"]
  })
}

type Progress = not_sent | sent | answered

// Accepts the one reply that's owed, as far as the server lets it. Returns how far that was.
fn try_to_accept(caller: Supplier) -> Progress {
  if not is_one(caller.say("R"), "HSLOT-1") or caller.read_reply() is none { return :not_sent }
  if caller.say("4N") == ["R"] { :answered } else { :sent }
}

test "whatever fails in a last offer, the reply isn't lost, and once it's retired it stays so" {
  with_server(demo_config(max_offers: "1"), () => {
    owe_reply("A1")
    acme = signed_in("first")
    progress = simulate(() => try_to_accept(acme))
    power_loss()
    start([])

    second = names(visit(signed_in("second")))
    match progress {
      :not_sent => expect second == ["SLOT-1"]
      :sent => expect second == ["SLOT-1"] or second == []
      :answered => expect second == []
    }

    expect visit(signed_in("third")) == [] and stored_rows("offers").is_empty()
  })
}

// ## A plain model

type SmallLimit = Int where 1 <= it <= 3
type OfferStep = sends | collects(Response) | drops | confirms(which: u8) | restarts(SmallLimit?)
type OfferSteps = List<OfferStep> where it.size <= 12

test "offers and the log match a plain model, whatever the partner, config and memory do" (
  steps: OfferSteps,
  is_memory_full: Bool,
) {
  with_server(demo_config(max_offers: "2"), () => {
    since = checkpoint()
    var limit: Int? = 2, sent = 0, sfids = List<(Int, Text)>(), lines = List<Text>()
    var counts = Map<Int, Int>()  // for each reply that's owed
    for index, step in [OfferStep.sends, :sends] + steps + [OfferStep.collects(:accepts)] {
      runtime.simulate_memory_shortage(is_memory_full and step is not (:sends | :restarts(_)))
      acme = signed_in("session {index}")
      match step {
        :sends => {
          sent += 1
          owe_reply("A{sent}")
          counts[sent] = 0
        }
        :collects(_) | :drops => {
          var heard = acme.say("R")
          for number in counts.keys() {
            expect is_one(heard, "HSLOT-{number} ")
            sfids.push((number, heard[0]))
            if limit is not none { counts.increment(number) }
            :collects(response) = step else break
            heard = respond(acme, response)
            if heard == ["R"] { heard = acme.say("R") }
            if limit is some(most) and counts.get(number) is some(count) and count >= most {
              lines.push(retirement(number, count))
              counts.retain((owed, _) => owed != number)
            }
          }

          expect step is :drops or heard == ["F00000\r"]
        }
        :confirms(which) => if not sfids.is_empty() {
          (number, sfid) = sfids[Int(which) % sfids.size]
          expect acme.say(eerp(sfid)) == ["P"]
          counts.retain((owed, _) => owed != number)
        }
        :restarts(setting) => {
          limit = setting
          kill()
          restart_with(
            demo_config(max_offers: if setting is some(most) { "{most}" } else { "null" })
          )
        }
      }

      close(acme.name)
      expect retirements(since) == lines
    }
  })
}
