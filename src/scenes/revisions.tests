// Amending and canceling a shipment's booking.
import json
import server/scenarios { checkpoint, close, kill, power_loss, start }
import ./helpers {
  cancellation, demo_config, is_archived, notice, old_reply, race, restart_on_old_store, sender,
  sha256_of, submit, try_to_send, with_server,
}
import ./supplier { Collected, efid, File, sfpa, signed_in }

with scenarios

// ## Amending and canceling

test "a lower revision is outdated, even if the higher one got no slot" {
  with_server(demo_config(max_bookings: "2"), () => {
    expect submit(notice("A1")) == "r1 booked Dock 1 07:10-07:44"
    expect submit(notice("A1", 3)) == "r3 booked Dock 1 07:10-07:44"
    expect submit(notice("A2", 2, pallets: 34)) == "r2 no_slot"
    power_loss()
    start([])
    expect submit(notice("A1", 2, at: "09:00:00Z")) == "r3 outdated Dock 1 07:10-07:44"
    expect submit(notice("A2")) == "r2 outdated"
    expect submit(notice("A2"), is_bolt: true) == "r1 booked Dock 1 07:44-08:18"
    expect submit(notice("A2", 2)) == "r2 booked Dock 1 08:18-08:52"
  })
}

test "an amendment counts its own slot as free, and moves no other shipment" {
  with_server(demo_config(max_bookings: "2"), () => {
    expect submit(notice("A1")) == "r1 booked Dock 1 07:10-07:44"
    expect submit(notice("B1"), is_bolt: true) == "r1 booked Dock 1 07:44-08:18"
    expect submit(notice("A1", 2, pallets: 10, at: "07:14:00Z")) == "r2 booked Dock 1 07:14-07:44"
    expect submit(notice("A1", 3, pallets: 13, at: "07:14:00Z")) == "r3 booked Dock 1 08:18-08:54"
    van = "Van bay 07:14-07:32"
    expect submit(notice("A1", 4, pallets: 4, at: "07:14:00Z")) == "r4 booked {van}"
    expect submit(notice("B1"), is_bolt: true) == "r1 booked Dock 1 07:44-08:18"
    other_items = notice("B1", 2).replace(`"ANVIL","quantity":3`, `"NUT","quantity":9`)
    expect submit(other_items, is_bolt: true) == "r2 booked Dock 1 07:44-08:18"
    expect submit(notice("B2"), is_bolt: true) == "r1 booked Dock 1 07:10-07:44"

    // Nothing that's late, repeated or refused moves it.
    expect submit(notice("A1")) == "r4 outdated {van}"
    expect submit(notice("A1", 4, pallets: 4, at: "07:14:00Z")) == "r4 booked {van}"
    expect submit(notice("A1", 4, pallets: 5, at: "07:14:00Z")) == "r4 conflict {van}"
    expect submit(cancellation("A1", 4)) == "r4 conflict {van}"
    expect submit(notice("A1", 6, pallets: 34)) == "r6 not_amended {van} (no_slot)"
    expect submit(notice("A1", 6, pallets: 34)) == "r6 conflict {van}"
    expect submit(notice("A1", 5)) == "r6 outdated {van}"
    expect submit(cancellation("A1", 5)) == "r6 outdated {van}"
  })
}

test "a revision keeps its slot if it has the very instant and load that the slot was booked for" {
  with_server(() => {
    expect submit(notice("A1")) == "r1 booked Dock 1 07:10-07:44"
    expect submit(notice("A2")) == "r1 booked Dock 1 07:44-08:18"
    expect submit(cancellation("A1", 2)) == "r2 canceled"
    expect submit(notice("A2", 2, pallets: 34)) == "r2 not_amended Dock 1 07:44-08:18 (no_slot)"
    expect submit(notice("A2", 3, at: "02:10:00-05:00")) == "r3 booked Dock 1 07:44-08:18"
    expect submit(notice("A2", 4, at: "07:10:01Z")) == "r4 booked Dock 1 07:11-07:45"
  })
}

test "a truck that has come isn't rebooked, and one that missed its slot is, within the limit" {
  with_server(demo_config(max_bookings: "2"), () => {
    expect submit(notice("A1")) == "r1 booked Dock 1 07:10-07:44"
    expect submit(notice("A1", 2, pallets: 13), now: "07:10:00")
      == "r2 not_amended Dock 1 07:10-07:44 (begun)"
    expect submit(notice("A1", 3, at: "09:00:00Z"), now: "07:20:30")
      == "r3 booked Dock 1 09:00-09:34"
    expect submit(notice("B1"), is_bolt: true, now: "07:20:30") == "r1 booked Dock 1 07:21-07:55"

    now = "09:34:00"
    expect submit(notice("A2", at: "12:00:00Z"), now: now) == "r1 booked Dock 1 12:00-12:34"
    expect submit(notice("A3", at: "12:00:00Z"), now: now) == "r1 booked Dock 1 12:34-13:08"
    expect submit(notice("A1", 4, at: "11:00:00Z"), now: now)
      == "r4 not_amended Dock 1 09:00-09:34 (over_limit)"
    expect submit(cancellation("A3", 2), now: now) == "r2 canceled"
    expect submit(notice("A1", 4, at: "11:00:00Z"), now: now) == "r4 conflict Dock 1 09:00-09:34"
    expect submit(notice("A1", 5, at: "11:00:00Z"), now: now) == "r5 booked Dock 1 11:00-11:34"
  })
}

test "a cancellation frees its own partner's slot at once, and lasts until a higher revision" {
  with_server(demo_config(max_bookings: "2"), () => {
    expect submit(notice("A1")) == "r1 booked Dock 1 07:10-07:44"
    expect submit(notice("A2")) == "r1 booked Dock 1 07:44-08:18"
    expect submit(notice("A2", 2, at: "10:00:00Z")) == "r2 booked Dock 1 10:00-10:34"
    expect submit(cancellation("A1", 9), is_bolt: true) == "r9 canceled"
    expect submit(notice("A3")) == "r1 over_limit"
    expect submit(cancellation("A1", 2)) == "r2 canceled"
    expect submit(notice("A3")) == "r1 booked Dock 1 07:10-07:44"
    expect submit(notice("A1", 2)) == "r2 canceled"
    expect submit(notice("A1", 3)) == "r3 over_limit"
    expect submit(cancellation("A2", 3)) == "r3 canceled"
    expect submit(notice("A1", 3)) == "r3 booked Dock 1 07:44-08:18"
  })
}

test "a file that's resumed after a crash doesn't undo the cancellation that overtook it" {
  with_server(demo_config(max_bookings: "2"), () => {
    file = File("SLOW", notice("A1").pad_start(3000))
    sender("first").begin_file(file, 2048)
    close("first")
    expect submit(cancellation("A1", 2)) == "r2 canceled"
    expect submit(notice("A2", 2, pallets: 34)) == "r2 no_slot"
    if each(false, true) { power_loss() } else { kill() }
    start([])

    acme = signed_in("second")
    expect acme.say(acme.sfid(file, restart: 2)) == [sfpa(2)]
    expect acme.send_data(file.content[2048..])
    expect acme.say(efid(3000)) == ["4Y"] and is_archived(file)
    reply = json.object()
      .put("file", "SLOW")
      .put("sha256", sha256_of(file))
      .put("status", "outdated")
      .put("shipment", "A1")
      .put("revision", 2)
      .finish()
    expect acme.collect() == Collected { receipts: ["SLOW"], replies: ["{reply}\n"] }
    expect submit(notice("A2")) == "r2 outdated"
    expect submit(notice("B1"), is_bolt: true) == "r1 booked Dock 1 07:10-07:44"
  })
}

fn with_fields(content: Str, fields: Str) -> Text { content.trim_suffix("}") + ",{fields}}" }

test "an invalid file leaves its shipment's revision alone" {
  with_server(demo_config(max_bookings: "2"), () => {
    expect submit(notice("A1")) == "r1 booked Dock 1 07:10-07:44"
    wrong_fields = [
      `"revision":0`,
      `"revision":1000001`,
      `"revision":1.5`,
      `"revision":"2"`,
      `"revision":9,"cancel":"yes"`,
      `"cancel":true`,
    ]
    for fields in wrong_fields {
      expect submit(with_fields(notice("A1"), fields)) == "invalid"
    }

    expect submit(notice("A1", 9, pallets: 0)) == "invalid"
    expect submit(`{"shipment":"A1","cancel":true}`) == "invalid"

    expect submit(with_fields(notice("A1", 2, at: "09:00:00Z"), `"cancel":false`))
      == "r2 booked Dock 1 09:00-09:34"
    expect submit(with_fields(cancellation("A1", 1_000_000), `"pallets":0`)) == "r1000000 canceled"
  })
}

// Returns what follows the digest in a file's line in the log, with its times cut short.
fn line_for(content: Str) -> Text {
  since = checkpoint()
  _ = submit(content)
  [line] = since.log_lines().filter(each => each.starts_with("stored a file from ACME: "))
    else panic("there's one line")
  rest = line.cut_text(sha256_of(File("", content))).1 else panic("it has the digest")
  rest.trim_prefix(`"`).trim_prefix(", ").replace("2027-01-12T", "").replace(":00.000Z", "")
}

test "the log gives each valid file's revision, and any slot that it gave up" {
  with_server(demo_config(max_bookings: "2"), () => {
    (first, second) = (`"Dock 1" from 07:10 to 07:44`, `"Van bay" from 07:00 to 07:18`)
    expect line_for(notice("A1")) == "shipment A1: booked at {first}, revision 1"
    expect line_for(notice("A1", 2, pallets: 4, at: "07:00:00Z"))
      == "shipment A1: booked at {second}, revision 2, gave up {first}"
    expect line_for(notice("A1", 3, pallets: 4, at: "06:59:30Z"))
      == "shipment A1: booked at {second}, revision 3"
    expect line_for(notice("A1", 4, pallets: 34))
      == "shipment A1: not_amended at {second}, revision 4"
    expect line_for(notice("A1")) == "shipment A1: outdated at {second}, revision 4"
    expect line_for(cancellation("A1", 4)) == "shipment A1: conflict at {second}, revision 4"
    expect line_for(cancellation("A1", 5)) == "shipment A1: canceled, revision 5, gave up {second}"
    expect line_for(cancellation("A1", 5)) == "shipment A1: canceled, revision 5"
    expect line_for(notice("A1", 6, pallets: 0)) == ": invalid"
  })
}

test "a shipment from before revisions is at 1, and the reply that it's owed is unchanged" {
  with_server(demo_config(max_bookings: "2"), () => {
    restart_on_old_store()
    (acme, since) = (signed_in("acme"), checkpoint())
    expect acme.send_file(File("N2", notice("A1", 1, pallets: 13))) == ["4Y"]
    expect acme.send_file(File("N3", notice("A1", 2, at: "09:00:00Z"))) == ["4Y"]
    expect since.was_logged(
      `booked at "Dock 1" from 2027-01-12T09:00:00.000Z to 2027-01-12T09:34:00.000Z, revision 2, `
        + `gave up "Dock 1" from 2027-01-12T07:10:00.000Z to 2027-01-12T07:44:00.000Z`
    )

    collected = acme.collect()
    expect collected.receipts == ["N1", "N2", "N3"] and collected.replies[0] == "{old_reply}\n"
    expect collected.summaries()[1..]
      == ["r1 conflict Dock 1 07:10-07:44", "r2 booked Dock 1 09:00-09:34"]
  })
}

// ## Races and faults

test "of two revisions that race, the higher one stands, and no other slot stays blocked" {
  with_server(demo_config(max_bookings: "2"), () => {
    expect submit(notice("A1")) == "r1 booked Dock 1 07:10-07:44"
    (second, third) = (notice("A1", 2, at: "09:00:00Z"), notice("A1", 3, at: "10:00:00Z"))
    replies = race(if each(false, true) { [third, second] } else { [second, third] })
    expect replies == ["r2 booked Dock 1 09:00-09:34", "r3 booked Dock 1 10:00-10:34"]
      or replies == ["r3 booked Dock 1 10:00-10:34", "r3 outdated Dock 1 10:00-10:34"]
    expect submit(notice("B1"), is_bolt: true) == "r1 booked Dock 1 07:10-07:44"
    expect submit(notice("B2", at: "09:00:00Z"), is_bolt: true) == "r1 booked Dock 1 09:00-09:34"
  })
}

test "a cancellation stands when it races with its shipment's first notice" {
  with_server(demo_config(max_bookings: "2"), () => {
    (first, second) = (notice("A1"), cancellation("A1", 2))
    replies = race(if each(false, true) { [second, first] } else { [first, second] })
    expect replies == ["r1 booked Dock 1 07:10-07:44", "r2 canceled"]
      or replies == ["r2 canceled", "r2 outdated"]
    expect submit(notice("B1"), is_bolt: true) == "r1 booked Dock 1 07:10-07:44"
  })
}

test "whatever fails while a revision is sent, it takes effect just if its file gets a receipt" {
  with_server(demo_config(max_bookings: "2"), () => {
    expect submit(notice("A1")) == "r1 booked Dock 1 07:10-07:44"
    (content, afterward) = each(
      (notice("A1", 2, at: "09:00:00Z"), "r2 outdated Dock 1 09:00-09:34"),
      (cancellation("A1", 2), "r2 outdated"),
    )
    answer = simulate(() => try_to_send("first", File("REVISED", content)))
    power_loss()
    start([])

    is_stored = signed_in("collector").collect().receipts == ["REVISED"]
    if answer == ["4Y"] { expect is_stored }
    expect submit(notice("A1"))
      == if is_stored { afterward } else { "r1 booked Dock 1 07:10-07:44" }
    expect submit(notice("B1"), is_bolt: true)
      == if is_stored { "r1 booked Dock 1 07:10-07:44" } else { "r1 booked Dock 1 07:44-08:18" }
  })
}
