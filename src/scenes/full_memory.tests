// Collecting while memory is full. test/memory.py fills the memory of the built server.
import runtime
import server/scenarios { checkpoint, close, stored_rows }
import ./helpers {
  demo_config, long_file, names, notice, offered, owe_reply, respond, retirement, retirements,
  try_to_send, visit, with_server,
}
import ./supplier { bolt_signed_in, eerp, File, is_one, signed_in, summary }

with scenarios

test "when memory is too full for a new file, partners still collect, and offers still count" {
  with_server(demo_config(max_offers: "2"), () => {
    for caller in [signed_in("acme"), bolt_signed_in("bolt")] {
      expect caller.send_file(File("N1", notice("S1"))) == ["4Y"]
      expect caller.say("F00000\r") == []
    }

    runtime.simulate_memory_shortage(true)
    expect is_one(try_to_send("too late", long_file("F", 1)), "F08")

    (first, since) = (signed_in("first"), checkpoint())
    expect is_one(first.say("R"), "EN1") and is_one(first.say("P"), "HSLOT-1")
    reply = first.read_reply() else panic("the reply follows its offer")
    expect summary(reply) == "r1 booked Dock 1 07:10-07:44"
    expect first.say("4N") == ["R"] and visit(first) == []
    expect visit(signed_in("second")).map(taken => taken.content) == [reply]
    expect visit(signed_in("third")) == [] and retirements(since) == [retirement(1, count: 2)]
    for count in 1..=3 {
      expect names(visit(bolt_signed_in("bolt {count}"))) == ["SLOT-1"]
    }
  })
}

test "however high its count gets, a reply can be ended in any way while memory is full" {
  with_server(demo_config(max_offers: "100"), () => {
    since = checkpoint()
    for name in ["A1", "A2", "A3"] { owe_reply(name) }
    runtime.simulate_memory_shortage(true)
    for count in 1..=130 { close(offered("dropped {count}").0.name) }

    (acme, _) = offered("last")
    second = respond(acme, :accepts)[0]
    expect second.starts_with("HSLOT-2") and retirements(since) == [retirement(1, count: 131)]
    expect is_one(respond(acme, :accepts), "HSLOT-3")
    expect acme.say("399N000") == ["R"] and acme.say(eerp(second)) == ["P"]
    expect visit(signed_in("later")) == [] and stored_rows("offers").is_empty()
  })
}
