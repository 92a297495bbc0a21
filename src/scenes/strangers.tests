// What the log says about callers that haven't signed in.
import tasks
import server/scenarios { checkpoint, close, start, wait, write_bytes_until }
import ./helpers { demo_config, four_sessions, notice, try_at_once, with_server }
import ./supplier { bolt_signed_in, efid, File, framed, is_one, signed_in, ssid, Supplier }

with scenarios

// ## Refused sign-ins

fn logged_for(caller: Supplier) -> List<Text> {
  since = checkpoint()
  expect is_one(caller.open(), "F")
  since.log_lines()
}

test "the log says who failed to sign in, from where and why, and gives no password" {
  with_server(() => {
    expect logged_for(Supplier { name: "guesser", password: "GUESS123" })
      == ["refused a sign-in as ACME from 127.0.0.1: wrong password"]
    expect logged_for(Supplier { name: "stranger", code: "NOBODY" })
      == ["refused a sign-in as NOBODY from 127.0.0.1: unknown code"]
    expect logged_for(Supplier { name: "forger", code: "NO\nBODY" })
      == [`ended a session with code 6 from 127.0.0.1: "a field isn't printable ASCII"`]
  })
}

test "each refusal within the allowance gets its own line, whatever its reason" {
  with_server(() => {
    _ = four_sessions("held")
    wait(5s)  // The store logs a line soon after it's created.
    since = checkpoint()
    _ = try_at_once("fifth", 3, "ANVIL")
    _ = try_at_once("guess", 35, "GUESS123")
    reasons = List<Text>.filled(3, "too many sessions")
      + List<Text>.filled(30, "wrong password")
      + List<Text>.filled(5, "too many wrong passwords")
    expect since.log_lines()
      == reasons.map(why => "refused a sign-in as ACME from 127.0.0.1: {why}")
  })
}

test "an unknown code that holds a password is kept out of the log, and a partner's never is" {
  with_server(demo_config().replace("HOWDY", "BOLT"), () => {
    wait(5s)
    for code in ["ZANVIL", "ANVIL", "ACME ANVIL", "NUTS", "HELLO"] {
      expect logged_for(Supplier { name: code, code, password: "ACME" })
        == ["refused a sign-in as (a code with a password in it) from 127.0.0.1: unknown code"]
    }

    expect logged_for(Supplier { name: "near", code: "ANVI" })
      == ["refused a sign-in as ANVI from 127.0.0.1: unknown code"]
    expect logged_for(Supplier { name: "bolt", code: "BOLT" })
      == ["refused a sign-in as BOLT from 127.0.0.1: wrong password"]
  })
}

type CodeBytes = List<u8> where it.size <= 24

test "whatever code a stranger gives, it makes one line with no password in it" (bytes: CodeBytes) {
  with_server(() => {
    code = ("Z" + bytes.map(byte => byte % 128).utf8_lossy()).trim_chars(" ")
    [line] = logged_for(Supplier { name: "stranger", code }) else panic("there's one line")
    expect line.bytes.all(byte => byte is ' '..='~') and not line.contains("ANVIL")
    if code.bytes.all(byte => byte is ' '..='~') {
      escaped = code.replace(`\`, `\x5c`).replace(`"`, `\x22`)
      is_secret = ["ANVIL", "HELLO", "NUT", "HOWDY"].any(password => code.contains(password))
      shown = if is_secret { "(a code with a password in it)" } else { escaped }
      expect line.replace(`"`, "") == "refused a sign-in as {shown} from 127.0.0.1: unknown code"
    }
  })
}

// ## The allowance of lines

// Makes that many calls at once, which takes a few milliseconds. Each sends these bytes and is
// ended. Returns the start of each answer.
fn call_with(count: Size, bytes: [u8]) -> List<Text> {
  tasks.map_index(count, i => {
    heard = write_bytes_until("stranger {i}", bytes, 5s, reply => reply.is_closed()).bytes()
    close("stranger {i}")
    heard.strip_prefix(framed("IODETTE FTP READY \r"))?.slice(4, 7)?.utf8_lossy() else ""
  })
}

fn all_hear(count: Size, command: Str, answer: Str) -> Bool {
  call_with(count, framed(command)).all(heard => heard == answer)
}

const nobody_line = "refused a sign-in as NOBODY from 127.0.0.1: unknown code"

fn left_out(count: Int) -> Text { "left out {count} lines about callers that didn't sign in" }

test "a flood of strangers gets 100 lines with none of its text, and a booking keeps its line" {
  with_server(() => {
    wait(5s)
    (acme, file) = (signed_in("acme"), File("A1", notice("A1")))
    acme.begin_file(file)
    flood = checkpoint()
    expect all_hear(2000, "F01999{"\x01".repeat(999)}\r", "")
    expect checkpoint().at - flood.at < 500
    expect flood.log_lines()
      == List<Text>.filled(100, "a caller ended its session with code 1 from 127.0.0.1")

    booking = checkpoint()
    expect acme.say(efid(file.content.size)) == ["4Y"]
    expect booking.log_lines() is [line] and line.starts_with("stored a file from ACME")

    wait(1s)
    later = checkpoint()
    expect all_hear(1, ssid("NOBODY", "X"), "F03")
    expect later.log_lines() == [left_out(1900), nobody_line]
  })
}

test "all kinds of stranger share the allowance, and are answered and counted without it" {
  with_server(() => {
    wait(5s)
    since = checkpoint()
    expect all_hear(60, ssid("NOBODY", "X"), "F03")
    expect all_hear(60, "?", "F01")
    expect all_hear(30, ssid("ACME", "GUESS"), "F04")
    expect all_hear(1, ssid("ACME", "GUESS"), "F08")
    malformed = `ended a session with code 1 from 127.0.0.1: "that isn't a command"`
    expect since.log_lines()
      == List<Text>.filled(60, nobody_line) + List<Text>.filled(40, malformed)

    partners = checkpoint()
    expect bolt_signed_in("leaves").say("F01005oh no\r") == []
    expect is_one(bolt_signed_in("errs").say("?"), "F01")
    expect partners.log_lines() == [
      `a caller ended its session with code 1: "oh no"`,
      `ended a session with code 1: "that isn't a command"`,
    ]
  })
}

test "a restart forgets the wrong passwords and the lines left out, and refills the allowance" {
  with_server(() => {
    wait(5s)
    (guess, refused) = (ssid("ACME", "GUESS"), "refused a sign-in as ACME from 127.0.0.1")
    before_restart = checkpoint()
    expect all_hear(30, guess, "F04") and all_hear(71, guess, "F08")
    expect before_restart.log_lines()
      == List<Text>.filled(30, "{refused}: wrong password")
        + List<Text>.filled(70, "{refused}: too many wrong passwords")

    restarting = checkpoint()
    start([])
    expect all_hear(1, guess, "F04")
    expect restarting.log_lines().filter(line => line.contains("sign"))
      == ["{refused}: wrong password"]
    _ = signed_in("acme")
  })
}

type Stranger =
  | guesses
  | is_unknown
  | is_fifth
  | ends_session(code: u8)
  | sends_command(letter: u8)
  | sends_bad_header

fn Stranger.bytes(self) -> List<u8> {
  match self {
    :guesses => framed(ssid("ACME", "GUESS"))
    :is_unknown => framed(ssid("NOBODY", "X"))
    :is_fifth => framed(ssid("BOLT", "NUT"))
    :ends_session(code) => framed("F{(code % 100).zero_pad(2)}007MY TEXT\r")
    :sends_command(letter) => framed(concat([[letter], "MY TEXT"]))
    :sends_bad_header => [0x20, 0, 0, 5, 'R']
  }
}

type Pause = Int where 0 <= it <= 15
type CrowdSize = Int where 1 <= it <= 60
data Crowd { seconds_later: Pause, size: CrowdSize, stranger: Stranger }
type Crowds = List<Crowd> where it.size <= 6

test "whatever strangers send and when, the log has just the lines that a plain model allows" (
  crowds: Crowds,
) {
  with_server(() => {
    for i in 0..4 { _ = bolt_signed_in("bolt {i}") }
    wait(5s)
    var allowance = 100, missed = 0
    for crowd in [Crowd { seconds_later: 0, size: 60, stranger: :is_unknown }] + crowds {
      wait(1s * crowd.seconds_later)
      allowance = min(allowance + crowd.seconds_later, 100)
      since = checkpoint()
      _ = call_with(crowd.size, crowd.stranger.bytes())

      is_normal_end = crowd.stranger is :ends_session(code) and code % 100 == 0
      due = if is_normal_end { 0 } else { crowd.size }
      written = min(due, allowance)
      var lines = since.log_lines()
      if written > 0 and missed > 0 {
        expect lines.remove(0) == left_out(missed)
        missed = 0
      }

      expect lines.size == written
      expect lines.all(line => line.contains("from 127.0.0.1") and not line.contains("MY TEXT"))
      allowance -= written
      missed += due - written
    }
  })
}
