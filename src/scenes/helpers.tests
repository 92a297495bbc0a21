// What the scenes in this folder share. A scene runs the real main on a simulated network, disk and
// clock.
import codec
import sha256
import tasks
import time
import server/scenarios { checkpoint, close, send_sigterm, start, stored_rows, write_bytes }
import ../main
import ./supplier {
  bolt_signed_in, Collected, efid, File, framed, is_one, signed_in, summary, Supplier, Taken,
  usual_terms,
}

// ## The server

// The demo's docks and times, with two partners. The limits are ACME's, and are given as JSON.
pub fn demo_config(max_bookings: Str? = none, max_offers: Str? = none) -> Text {
  var limits = ""
  if max_bookings is some(limit) { limits.add(", \"max_bookings\": {limit}") }
  if max_offers is some(limit) { limits.add(", \"max_offers\": {limit}") }
  config_without_limits.replace(`"HELLO"`, `"HELLO"` + limits)
}

const config_without_limits = `
  {
    "code": "DEPOT",
    "partners": [
      {"code": "ACME", "password": "ANVIL", "our_password": "HELLO"},
      {"code": "BOLT", "password": "NUT", "our_password": "HOWDY"}
    ],
    "time_zone": "Europe/Berlin",
    "minutes_per_truck": 10,
    "minutes_per_pallet": 2,
    "docks": [
      {"name": "Van bay", "max_pallets": 6, "hours": [
        {"days": ["mon", "tue", "wed", "thu", "fri"], "from": "08:00", "to": "16:00"}]},
      {"name": "Dock 1", "max_pallets": 33, "hours": [
        {"days": ["mon", "tue", "wed", "thu", "fri"], "from": "06:00", "to": "18:00"},
        {"days": ["sun"], "from": "22:00", "to": "06:00"}]}
    ]
  }
  `

// A scene begins on Wednesday 6 January 2027 at 12:00 UTC, six days before its trucks come.
pub fn with_server(config: Str = demo_config(), autostart: Bool = true, scene: fn()) {
  scenarios.run(
    main.main,
    autostart,
    settings: ["--listen", "127.0.0.1:8090", "--config", "warehouse.json", "--data", "data"],
    files: [("warehouse.json", config)],
    () => {
      set_clock("2027-01-06T12:00:00Z")
      scene()
    },
  )
}

pub fn set_clock(text: Str) {
  moment = time.parse(text) else panic("that's a time")
  scenarios.move_clock(moment - Moment.from_ms(checkpoint().at))
}

// Starts the server, after stopping it if it's running. Returns its exit code, if it ends without
// listening.
pub fn try_to_start(config: Str? = none, settings: [Text] = []) -> Int? {
  if config is some(text) { scenarios.write_file("warehouse.json", text) }
  since = checkpoint()
  start(settings)
  failure = since.exit_codes().filter(code => code != 0).first()
  expect since.output().contains("listening") == (failure is none)
  failure
}

pub fn restart_with(config: Str) { expect try_to_start(config) is none }

pub fn docks_named(small: Str, large: Str) -> Text {
  demo_config()
    .replace(`"Van bay", "max_pallets": 6,`, "\"{small}\", \"max_pallets\": 6,")
    .replace(`"Dock 1", "max_pallets": 33,`, "\"{large}\", \"max_pallets\": 33,")
}

// The last build without revisions wrote this store. It booked A1 for the file N1, and still owes
// the receipt and this reply.
const old_store = embed "../golden/before_revisions/"
pub const old_reply = `{"file":"N1","sha256":"db274029a9f881cfb43ca24c5b7c515edf09aa371d5f104877af92ab8b56dbed","status":"booked","shipment":"A1","dock":"Dock 1","start":"2027-01-12T07:10:00.000Z","end":"2027-01-12T07:44:00.000Z"}`

pub fn restart_on_old_store() {
  send_sigterm()
  for (name, bytes) in old_store { scenarios.write_file("data/{name}", bytes) }
  start([])
}

// ## Files

// A notice for a truck that arrives on Tuesday 12 January, at this time.
pub fn notice(
  shipment: Str,
  revision: Int? = none,
  pallets: Int = 12,
  at: Str = "07:10:00Z",
) -> Text {
  field = if revision is some(number) { "\"revision\":{number}," } else { "" }
  "\{\"shipment\":\"{shipment}\",{field}\"pallets\":{pallets},\"arrival\":\"2027-01-12T{at}\","
    + `"items":[{"sku":"ANVIL","quantity":3}]}`
}

pub fn cancellation(shipment: Str, revision: Int) -> Text {
  "\{\"shipment\": \"{shipment}\", \"revision\": {revision}, \"cancel\": true}"
}

// A file in which no two blocks are alike.
pub fn long_file(name: Str, size: Size) -> File {
  File { name, content: List.filled_by(size, n => "{n},").join("").first_bytes(size) }
}

pub fn sha256_of(file: File) -> Text { codec.hex(sha256.sha256(file.content)) }

pub fn with_digest(file: File) -> File { File { ..file, description: "sha256:{sha256_of(file)}" } }

pub fn is_archived(file: File) -> Bool {
  scenarios.read_file("data/notices/{sha256_of(file)}") == file.content
}

// ## Sessions

// A supplier that only sends, and so is given receipts and no files.
pub fn sender(name: Str) -> Supplier { signed_in(name, "02000SNYN003N") }

pub fn four_sessions(batch: Str) -> List<Supplier> {
  List.filled_by(4, i => signed_in("{batch} {i}"))
}

// Makes that many calls at once as ACME, and returns the first three characters of each answer.
pub fn try_at_once(batch: Str, count: Size, password: Str) -> List<Text> {
  tasks.map_index(count, i => Supplier { name: "{batch} {i}", password }.open()[0][..3])
}

pub type Exit = says_goodbye | hangs_up | gives_up_turn | breaks_protocol

pub fn leave(caller: Supplier, exit: Exit) {
  match exit {
    :says_goodbye => { _ = write_bytes(caller.name, framed("F00000\r"), 100ms) }
    :hangs_up => close(caller.name)
    :gives_up_turn => expect is_one(caller.say("R"), "F")
    :breaks_protocol => expect is_one(caller.say("?"), "F01")
  }
}

// ## Sending

// Sends a file under the next name of N1, N2 and so on, takes its receipt, and returns the summary
// of its reply. `now` is the time on 12 January at which the file ends.
pub fn submit(content: Str, is_bolt: Bool = false, now: Str? = none) -> Text {
  file = File("N{stored_rows("files").size + 1}", content)
  caller = if is_bolt { bolt_signed_in(file.name) } else { signed_in(file.name) }
  caller.begin_file(file)
  if now is some(clock) { set_clock("2027-01-12T{clock}Z") }
  expect caller.say(efid(content.size)) == ["4Y"]
  collected = caller.collect()
  expect collected.receipts == [file.name] and collected.replies.size == 1
  summary(collected.replies[0])
}

// Ends each file in a session of its own, all at once. Returns the replies' summaries, in order.
pub fn race(contents: [Text]) -> List<Text> {
  files = List.filled_by(contents.size, i => File("RACER{i}", contents[i]))
  for file in files { signed_in(file.name).begin_file(file) }
  answers = simulate(
    only: [],
    () => tasks.map(files, file => Supplier { name: file.name }.say(efid(file.content.size))),
  )
  expect answers.all(answer => answer == ["4Y"])
  collected = signed_in("collector").collect()
  expect collected.receipts.sorted() == files.map(file => file.name)
  collected.summaries()
}

// Signs in and sends a file, as far as the server lets it. Returns the server's last answer.
pub fn try_to_send(name: Str, file: File, restart: Int = 0) -> List<Text> {
  acme = Supplier { name }
  answer = acme.open()
  if is_one(answer, "X") { acme.send_file(file, restart) } else { answer }
}

// Offers a file at this position in a new session, and returns the server's answer.
pub fn ask_to_resume(name: Str, file: File, restart: Int) -> List<Text> {
  acme = sender(name)
  acme.say(acme.sfid(file, restart))
}

// ## Collecting

// Leaves one reply owed, and no receipt.
pub fn owe_reply(name: Str) {
  acme = sender("sending {name}")
  expect acme.send_file(File(name, notice(name))) == ["4Y"]
  expect acme.collect() == Collected { receipts: [name] }
}

// Returns a session in which a reply has just been offered, and that offer.
pub fn offered(name: Str, terms: Str = usual_terms) -> (Supplier, Text) {
  acme = signed_in(name, terms)
  heard = acme.say("R")
  expect is_one(heard, "HSLOT-")
  (acme, heard[0])
}

pub type Response = accepts | takes_turn | asks_retry | refuses_end

// Answers the offer that was just made, and returns what the server says next.
pub fn respond(caller: Supplier, response: Response) -> List<Text> {
  if response is not :asks_retry { expect caller.read_reply() is not none }
  caller.say(match response {
    :accepts => "4N"
    :takes_turn => "4Y"
    :asks_retry => "312Y000"
    :refuses_end => "511000"
  })
}

// Sends a notice for each shipment, in a file that's named after it, and sends no receipts.
pub fn visit(caller: Supplier, shipments: [Str] = []) -> List<Taken> {
  for name in shipments { expect caller.send_file(File(name, notice(name))) == ["4Y"] }
  caller.collect_silently()
}

pub fn names(taken: [Taken]) -> List<Text> { taken.map(reply => reply.name) }

// The log's lines about replies that were retired.
pub fn retirements(since: scenarios.Checkpoint) -> List<Text> {
  since.log_lines().filter(line => line.contains("stopped offering"))
}

pub fn retirement(number: Int, count: Int) -> Text {
  "stopped offering SLOT-{number} to ACME after offer {count}"
}
