// The server's receipts, and asking for the turn to send them.
import server/scenarios { close, power_loss, set_disk_fault, start }
import ./helpers { long_file, sender, with_server }
import ./supplier { bolt_signed_in, efid, is_one }

with scenarios

test "the server asks for the turn, sends the receipt, and hands the turn back" {
  with_server(() => {
    acme = sender("acme")
    for file in [long_file("F", 10), long_file("G", 20)] {
      expect acme.send_file(file) == ["4Y"]
      expect acme.say("R") == [acme.eerp_for(file)]
      expect acme.say("P") == ["R"]
    }

    expect acme.say("R") == ["F00000\r"]
    expect sender("later").say("R") == ["F00000\r"]
  })
}

test "the turn is handed back even if another session has taken the receipt meanwhile" {
  with_server(() => {
    acme = sender("acme")
    expect acme.send_file(long_file("F", 10)) == ["4Y"]
    expect sender("other").collect().receipts == ["F"]
    expect acme.say("R") == ["R"]
    expect acme.send_file(long_file("G", 20)) == ["4Y"]
  })
}

test "a receipt is owed until its partner takes it, whatever is dropped" {
  with_server(() => {
    file = long_file("F", 10)
    expect sender("first").send_file(file) == ["4Y"]
    close("first")

    bolt = bolt_signed_in("bolt")
    expect bolt.say("R") == ["F00000\r"]

    second = sender("second")
    expect second.say("R") == [second.eerp_for(file)]
    expect is_one(second.say("R"), "F02")
    power_loss()
    start([])

    third = sender("third")
    expect third.say("R") == [third.eerp_for(file)]
    expect third.say("P") == ["R"]
  })
}

test "a file that's unfinished, or that couldn't be saved, gets no receipt" {
  with_server(() => {
    file = long_file("F", 10)
    unfinished = sender("unfinished")
    unfinished.begin_file(file)
    expect sender("during").say("R") == ["F00000\r"]

    set_disk_fault(:full)
    expect is_one(unfinished.say(efid(10)), "F08")
    set_disk_fault(:ok)
    expect sender("after").say("R") == ["F00000\r"]
    expect sender("again").send_file(file) == ["4Y"]
  })
}

type Turns = List<Bool> where it.size <= 8

// Each step is one session's next move: it sends a file, or it gives up the turn as it was asked.
test "however two sessions interleave, neither is ended until it gives up the turn unasked" (
  steps: Turns,
) {
  with_server(() => {
    sessions = [sender("left"), sender("right")]
    var is_asked = [false, false]
    for number, is_right in steps {
      side = if is_right { 1 } else { 0 }
      acme = sessions[side]
      if is_asked[side] {
        var heard = acme.say("R")
        while is_one(heard, "E") { heard = acme.say("P") }
        expect heard == ["R"]
      } else {
        expect acme.send_file(long_file("F{number}", 10)) == ["4Y"]
      }

      is_asked[side] = not is_asked[side]
    }
  })
}
