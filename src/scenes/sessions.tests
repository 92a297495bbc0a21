// Signing in, ending a session, and the limits on wrong passwords and on sessions.
import tasks
import server/scenarios { checkpoint, close, send_sigterm, set_disk_fault, wait, write_bytes }
import ./helpers {
  demo_config, Exit, four_sessions, leave, long_file, notice, submit, try_at_once, with_server,
}
import ./supplier { bolt_signed_in, data_buffer, framed, is_one, sfpa, signed_in, ssid, Supplier }

with scenarios

// ## Signing in

test "the server greets a partner, and ends the session when neither has anything to say" {
  with_server(() => {
    acme = Supplier { name: "acme" }
    expect acme.write([]) == ["IODETTE FTP READY \r"]
    expect acme.say(ssid("ACME", "ANVIL", "02000BNNN003N"))
      == [ssid("DEPOT", "HELLO", "02000BNNN003N")]

    ending = write_bytes("acme", framed("R"), 1s)
    expect ending.bytes() == framed("F00000\r")
    expect ending.is_closed()
  })
}

test "the answer takes the smaller limits, mirrors the direction and declines what's left out" {
  with_server(() => {
    expect Supplier { name: "a" }.open("99999SYNY999N") == [ssid("DEPOT", "HELLO", "16384RNNN064N")]
    expect Supplier { name: "b" }.open("00128RNYN001N") == [ssid("DEPOT", "HELLO", "00128SNYN001N")]
  })
}

test "a bad start is refused with its own code, and gives no password away" {
  with_server(() => {
    good = ssid("ACME", "ANVIL")
    cases = [
      (ssid("NOBODY", "ANVIL"), "F03"),
      (ssid("ACME", "NUT"), "F04"),
      (ssid("ACME", ""), "F04"),
      (ssid("ACME", "ANVIL", "02000BNYN003Y"), "F12"),
      (ssid("ACME", "ANVIL", "00127BNYN003N"), "F06"),
      (ssid("ACME", "ANVIL", "02000BNYN000N"), "F06"),
      (ssid("ACME", "ANVIL", "02000XNYN003N"), "F06"),
      (good.replace("X5", "X4"), "F10"),
      (good + " ", "F07"),
      (good.trim_end(), "F07"),
      (good.replace("\r", "\n"), "F06"),
      ("R", "F02"),
      ("J", "F02"),
      ("?", "F01"),
    ]
    for index, (buffer, answer) in cases {
      caller = Supplier { name: "caller {index}" }
      _ = caller.write([])
      expect is_one(caller.say(buffer), answer)
    }
  })
}

test "only the partner's own password lets it in, letter for letter" {
  with_server(() => {
    for password in ["ANVILS", "ANVIL  X", "ANVI", " ANVIL", "anvil", "HELLO", "NUT"] {
      expect is_one(Supplier { name: "with {password}", password }.open(), "F04")
    }

    for code in ["ACME2", "ACM", "acme", "DEPOT", ""] {
      expect is_one(Supplier { name: "as {code}", code }.open(), "F03")
    }

    expect Supplier { name: "bolt", code: "BOLT", password: "NUT" }.open()
      == [ssid("DEPOT", "HOWDY")]
  })
}

test "a caller that isn't let in hears the same whatever the passwords are" {
  (theirs, ours) = each(("ANVIL", "HELLO"), ("GUESSED", "X"))
  with_server(demo_config().replace("ANVIL", theirs).replace("HELLO", ours), () => {
    expect Supplier { name: "stranger", code: "NOBODY" }.open()
      == ["F03026that code isn't known here\r"]
    answers = tasks.map_index(31, i => Supplier { name: "{i}", password: "GUESS" }.open()[0])
    expect Set.of(answers).keys().sorted()
      == ["F04023that isn't the password\r", "F08024too many wrong passwords\r"]
  })
}

test "after 30 wrong passwords even the right one is refused, until a try comes back in 2 s" {
  with_server(() => {
    for _ in 0..10 {
      expect try_at_once("right", 4, "ANVIL") == List.filled(4, "X5D")
      for i in 0..4 { close("right {i}") }
    }

    guesses = try_at_once("guess", 40, "GUESS")
    expect guesses.sorted() == List<Text>.filled(30, "F04") + List<Text>.filled(10, "F08")
    expect try_at_once("too soon", 1, "ANVIL") == ["F08"]
    _ = bolt_signed_in("bolt")

    wait(2s)
    expect try_at_once("next", 2, "GUESS").sorted() == ["F04", "F08"]
    wait(2s)
    expect try_at_once("in time", 1, "ANVIL") == ["X5D"]
  })
}

// ## Ending

test "a bad stream header ends the session" {
  with_server(() => {
    expect is_one(signed_in("version").write([0x20, 0, 0, 5, 'R']), "F02")
    expect is_one(signed_in("empty").write([0x10, 0, 0, 4]), "F07")
    expect is_one(signed_in("huge").write([0x10, 0xff, 0xff, 0xff]), "F07")
  })
}

test "a silent partner is timed out, and a shutdown doesn't wait for one" {
  with_server(() => {
    silent = signed_in("silent")
    wait(2m)
    expect silent.write([]) == ["F09000\r"]

    idle = signed_in("idle")
    since = checkpoint()
    send_sigterm()
    expect since.exit_codes() == [0]
    expect checkpoint().at - since.at < 1000
    expect idle.write([]) == ["F05000\r"]
  })
}

// ## The limit on sessions

const too_many_sessions = "F08017too many sessions\r"

test "a partner's fifth session is refused, and it has four again however the others end" {
  with_server(() => {
    held = four_sessions("first")
    for count in 0..40 {
      expect Supplier { name: "extra {count}" }.open() == [too_many_sessions]
    }

    expect is_one(Supplier { name: "guesser", password: "GUESS" }.open(), "F04")

    expect submit(notice("B1"), is_bolt: true) == "r1 booked Dock 1 07:10-07:44"

    expect held[0].say("F00000\r") == []
    held[1].begin_file(long_file("F", 9000), 2000)
    close(held[1].name)
    expect is_one(held[2].say("P"), "F02")
    wait(2m)
    expect held[3].write([]) == ["F09000\r"]

    _ = four_sessions("second")
    expect Supplier { name: "fifth" }.open() == [too_many_sessions]
  })
}

test "of sign-ins that race, just four get in" {
  with_server(() => {
    answers = simulate(only: [], () => try_at_once("racer", 6, "ANVIL"))
    expect answers.sorted() == ["F08", "F08", "X5D", "X5D", "X5D", "X5D"]
  })
}

// Leaves a session with a block that the server hasn't kept yet.
fn send_unkept_block(caller: Supplier) {
  file = long_file(caller.name, 9000)
  expect caller.say(caller.sfid(file)) == [sfpa(0)]
  _ = write_bytes(caller.name, framed(data_buffer(file.content[..1500])), 100ms)
}

test "a session that ends in the middle of a file frees its place before its blocks are on disk" {
  with_server(() => {
    held = four_sessions("first")
    send_unkept_block(held[0])
    set_disk_fault(:slow(2s))
    leave(held[0], each(Exit.all))
    next = signed_in("next")
    expect Supplier { name: "fifth" }.open() == [too_many_sessions]

    set_disk_fault(:ok)
    expect next.say(next.sfid(long_file(held[0].name, 9000), restart: 8)) == [sfpa(1)]
    expect Supplier { name: "sixth" }.open() == [too_many_sessions]
  })
}

type Move = signs_in | guesses | leaves(which: u8, Exit, is_in_file: Bool)
type Moves = List<(Bool, Move)> where it.size <= 12

test "a partner gets in just if it has under four sessions, whoever came and went" (moves: Moves) {
  with_server(() => {
    var open = four_sessions("first") + [bolt_signed_in("bolt 0"), bolt_signed_in("bolt 1")]
    for number, (is_bolt, move) in moves {
      (code, password) = if is_bolt { ("BOLT", "NUT") } else { ("ACME", "ANVIL") }
      caller = Supplier { name: "caller {number}", code, password }
      match move {
        :signs_in => if open.count(other => other.code == code) < 4 {
          expect is_one(caller.open(), "X5DEPOT")
          open.push(caller)
        } else {
          expect caller.open() == [too_many_sessions]
        }
        :guesses => expect is_one(Supplier { ..caller, password: "GUESS" }.open(), "F04")
        :leaves(which, exit, is_in_file) => if not open.is_empty() {
          leaver = open.remove(Int(which) % open.size)
          if is_in_file { send_unkept_block(leaver) }
          leave(leaver, exit)
        }
      }
    }

    for caller in open { expect caller.say("R") == ["F00000\r"] }
    _ = four_sessions("last")
  })
}
