// Starting on a config that has changed, or on a store that has been lost.
import server/scenarios {
  checkpoint, kill, send_sigterm, set_disk_fault, start, stored_rows, write_bytes,
}
import ./helpers {
  demo_config, docks_named, is_archived, notice, restart_with, set_clock, submit, try_to_start,
  with_server,
}
import ./supplier { efid, File, framed, signed_in }

with scenarios

// ## A changed config

test "a new config moves no booking, and applies to the next" {
  with_server(() => {
    expect submit(notice("S1")) == "r1 booked Dock 1 07:10-07:44"
    restart_with(demo_config().replace(`"minutes_per_truck": 10`, `"minutes_per_truck": 20`))
    expect submit(notice("S1")) == "r1 booked Dock 1 07:10-07:44"
    expect submit(notice("s1")) == "r1 booked Dock 1 07:44-08:28"
  })
}

test "a dock can't be renamed while a truck is still due at it, since it would look empty" {
  with_server(() => {
    expect submit(notice("S1")) == "r1 booked Dock 1 07:10-07:44"
    since = checkpoint()
    expect try_to_start(docks_named("Van bay", "DOCK 1")) == 2
    expect since.was_logged(`dock "Dock 1"`)

    restart_with(docks_named("Side", "Dock 1"))
    expect submit(notice("S2")) == "r1 booked Dock 1 07:44-08:18"
  })
}

test "a dock that's given no hours keeps its trucks, and takes no more" {
  with_server(() => {
    expect submit(notice("S1")) == "r1 booked Dock 1 07:10-07:44"
    weekdays = `{"days": ["mon", "tue", "wed", "thu", "fri"], "from": "06:00", "to": "18:00"},`
    sundays = `{"days": ["sun"], "from": "22:00", "to": "06:00"}`
    restart_with(demo_config().replace(weekdays, "").replace(sundays, ""))
    expect submit(notice("S1")) == "r1 booked Dock 1 07:10-07:44"
    expect submit(notice("S2")) == "r1 no_slot"
  })
}

test "the server runs just if every slot that isn't over is at a dock in its config" {
  with_server(() => {
    expect submit(notice("S1")) == "r1 booked Dock 1 07:10-07:44"
    (now, is_over) = each(("06T12:00", false), ("12T07:43", false), ("12T07:44", true))
    (small, large) =
      each(("Van bay", "Dock 1"), ("Dock 1", "Big"), ("Van bay", "Dock 1 "), ("Van bay", "Dock "))
    set_clock("2027-01-{now}:00Z")
    may_run = is_over or small == "Dock 1" or large == "Dock 1"
    expect try_to_start(docks_named(small, large)) == if may_run { none } else { some(2) }
  })
}

// ## A lost store

const store_files = ["state.0", "state.1", "state.end", "state.repeats", "state.room"]

// Returns those of these files in `data` that are there.
fn read_data(files: [Str]) -> List<(Text, List<u8>)> {
  files.filter_map(name => (copy name, try scenarios.read_file_bytes("data/{name}")))
}

test "the server won't start without its store, and goes on as it was once that's back" {
  with_server(() => {
    expect submit(notice("A1")) == "r1 booked Dock 1 07:10-07:44"
    if each(false, true) { kill() } else { send_sigterm() }
    moved = read_data(store_files[..each(2, 5)])
    for (name, _) in moved { scenarios.remove_file("data/{name}") }
    left = read_data(store_files)

    for settings in [List<Text>(), [], ["DATA_THERE=1"]] {
      since = checkpoint()
      expect try_to_start(settings: settings) == 4 and since.was_logged("the store is missing")
      expect is_archived(File("A1", notice("A1")))
      expect read_data(store_files) == left
    }

    for (name, bytes) in moved { scenarios.write_file("data/{name}", bytes) }
    expect try_to_start() is none
    expect submit(notice("B1"), is_bolt: true) == "r1 booked Dock 1 07:44-08:18"
  })
}

test "with no store and no received file, the server starts unless it has DATA_THERE=1" {
  with_server(autostart: false, () => {
    if each(false, true) {
      scenarios.write_file("data/notices/gone", "")
      scenarios.remove_file("data/notices/gone")
    }

    expect try_to_start(settings: ["DATA_THERE=1"]) == 2
    expect try_to_start(settings: ["DATA_THERE=0"]) is none
  })
}

test "the server starts after a crash between saving its first file and recording it" {
  with_server(() => {
    (acme, file) = (signed_in("first"), File("N1", notice("A1")))
    acme.begin_file(file)
    set_disk_fault(:slow(1s))
    _ = write_bytes(acme.name, framed(efid(file.content.size)), 10ms)
    scenarios.wait_for(5s, () => is_archived(file))
    kill()
    set_disk_fault(:ok)
    expect is_archived(file) and stored_rows("files").is_empty()

    expect try_to_start() is none
    expect submit(file.content) == "r1 booked Dock 1 07:10-07:44"
  })
}

type Loss = kept | removed | emptied
type Restarts = Int where 0 <= it <= 2

// The store's two journals take turns, so how often it has been opened decides which one matters.
test "whichever of the store's files are lost, the server keeps its slots or exits with 4" (
  losses: [Loss; 5],
  restarts: Restarts,
  is_killed: Bool,
) {
  with_server(() => {
    expect submit(notice("A1")) == "r1 booked Dock 1 07:10-07:44"
    for _ in 0..restarts { start([]) }
    if is_killed { kill() } else { send_sigterm() }
    for index, loss in losses {
      path = "data/{store_files[index]}"
      if loss is :removed { scenarios.remove_file(path) }
      if loss is :emptied { scenarios.write_file(path, "") }
    }

    // No try makes a store that a later one would accept.
    if try_to_start() is some(code) {
      expect code == 4 and try_to_start() == 4
      expect losses[..2].any(loss => loss is not :kept) or losses[2..].has(:emptied)
    } else {
      expect submit(notice("B1"), is_bolt: true) == "r1 booked Dock 1 07:44-08:18"
    }

    expect is_archived(File("A1", notice("A1")))
  })
}
