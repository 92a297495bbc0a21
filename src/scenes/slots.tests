// A new shipment's slot, and max_bookings.
import json
import tasks
import server/scenarios { checkpoint, power_loss, start }
import ./helpers {
  demo_config, docks_named, is_archived, notice, race, restart_with, sha256_of, submit, try_to_send,
  try_to_start, with_server,
}
import ./supplier { Collected, File, is_one, signed_in }

with scenarios

// ## Booking

test "a notice is answered with a receipt and a slot, and then nothing is owed" {
  with_server(docks_named("Van", "Main"), () => {
    file = File("N1", notice("S1"))
    since = checkpoint()
    reply = json.object()
      .put("file", "N1")
      .put("sha256", sha256_of(file))
      .put("status", "booked")
      .put("shipment", "S1")
      .put("revision", 1)
      .put("dock", "Main")
      .put("start", "2027-01-12T07:10:00.000Z")
      .put("end", "2027-01-12T07:44:00.000Z")
      .finish()
    acme = signed_in("acme")
    expect acme.send_file(file) == ["4Y"]
    expect acme.collect() == Collected { receipts: ["N1"], replies: ["{reply}\n"] }
    expect signed_in("later").say("R") == ["F00000\r"]
    expect since.was_logged(
      "SHA-256 \"{sha256_of(file)}\", shipment S1: booked at Main from 2027-01-12T07:10"
    )
  })
}

test "a shipment keeps its first slot however it's resent, and a file with no slot says why" {
  with_server(() => {
    expect submit(notice("S1")) == "r1 booked Dock 1 07:10-07:44"
    power_loss()
    start([])
    expect is_one(signed_in("same").send_file(File("N1", notice("S1"))), "313N")
    expect submit(notice("S1")) == "r1 booked Dock 1 07:10-07:44"
    expect submit(notice("S1", pallets: 2)) == "r1 conflict Dock 1 07:10-07:44"
    expect submit(notice("S2", pallets: 34)) == "r1 no_slot"
    expect submit(notice("S2")) == "r1 booked Dock 1 07:44-08:18"
    expect submit(notice("S3", pallets: 5)) == "r1 booked Van bay 07:10-07:30"

    acme = signed_in("acme")
    expect acme.send_file(File("N7", notice("S4", pallets: 0))) == ["4Y"]
    collected = acme.collect()
    expect collected.receipts == ["N7"] and collected.summaries() == ["invalid"]
    expect collected.replies[0].contains("pallets")
  })
}

test "trucks that are announced at once get slots one after another" {
  with_server(() => {
    answers = simulate(
      only: [],
      () => tasks.map_index(3, i => try_to_send("{i}", File("N{i}", notice("S{i}")))),
    )
    expect answers == [["4Y"], ["4Y"], ["4Y"]]
    expect signed_in("collector").collect().summaries() == [
      "r1 booked Dock 1 07:10-07:44",
      "r1 booked Dock 1 07:44-08:18",
      "r1 booked Dock 1 08:18-08:52",
    ]
  })
}

test "a notice that several sessions send at once books one slot, and a file is stored once" {
  with_server(() => {
    files = [File("N1", notice("S1")), File("N1", notice("S1")), File("N2", notice("S1"))]
    answers = simulate(only: [], () => tasks.map_index(3, i => try_to_send("{i}", files[i])))
    expect answers[2] == ["4Y"] and answers.count(answer => answer == ["4Y"]) == 2
    expect answers.count(answer => is_one(answer, "313N") or is_one(answer, "513")) == 1

    collected = signed_in("collector").collect()
    expect collected.receipts.sorted() == ["N1", "N2"]
    expect collected.summaries() == List.filled(2, "r1 booked Dock 1 07:10-07:44")
  })
}

// ## The limit on bookings

test "a partner at its limit books nothing until a slot is over, and keeps what it has" {
  with_server(demo_config(max_bookings: "2"), () => {
    expect submit(notice("A1")) == "r1 booked Dock 1 07:10-07:44"
    expect submit(notice("A2")) == "r1 booked Dock 1 07:44-08:18"
    (acme, third) = (signed_in("acme"), File("N3", notice("A3")))
    reply = json.object()
      .put("file", "N3")
      .put("sha256", sha256_of(third))
      .put("status", "over_limit")
      .put("shipment", "A3")
      .put("revision", 1)
      .finish()
    expect acme.send_file(third) == ["4Y"]
    expect acme.collect() == Collected { receipts: ["N3"], replies: ["{reply}\n"] }
    expect is_archived(third)
    expect submit(notice("A4", pallets: 34)) == "r1 over_limit"
    expect submit(notice("A5", pallets: 0)) == "invalid"

    expect submit(notice("B1"), is_bolt: true) == "r1 booked Dock 1 08:18-08:52"

    restart_with(demo_config(max_bookings: "1"))
    expect submit(notice("A2")) == "r1 booked Dock 1 07:44-08:18"
    expect submit(notice("A1", pallets: 13)) == "r1 conflict Dock 1 07:10-07:44"
    expect submit(notice("A3")) == "r1 over_limit"
    for limit in ["0", "100001"] { expect try_to_start(demo_config(max_bookings: limit)) == 2 }

    restart_with(demo_config(max_bookings: "2"))
    expect submit(notice("A3"), now: "07:43:59") == "r1 over_limit"
    expect submit(notice("A3"), now: "07:44:00") == "r1 booked Dock 1 08:52-09:26"
  })
}

test "sessions that race for a partner's last booking get one slot between them" {
  with_server(demo_config(max_bookings: "2"), () => {
    expect submit(notice("A1")) == "r1 booked Dock 1 07:10-07:44"
    expect race([notice("A2"), notice("A3")]) == ["r1 booked Dock 1 07:44-08:18", "r1 over_limit"]
  })
}
