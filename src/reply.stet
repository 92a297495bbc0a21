// The file that answers a notice.
import json { Json }
import time
import ./bookings { Outcome }
import ./commands { FileId }
import ./hours
import ./notice { Revision }
import ./slots { Slot }

pub type Status =
  | booked
  | conflict
  | no_slot
  | over_limit
  | outdated
  | not_amended
  | canceled
  | invalid

pub data Reply {
  file: Text,    // the name of the file that's answered
  sha256: Text,  // the digest of that file, as it was stored
  status: Status,
  shipment: Text? = none,
  revision: Revision? = none,
  dock: Text? = none,
  start: Moment? = none,
  end: Moment? = none,
  reason: Text? = none,
}

pub Reply is Json

// What came of a file. The log is where the warehouse sees what was booked, and what was freed.
pub data Report { reply: Reply, given_up: Slot? = none }

pub Report is Shown {
  fn text(self) -> LogLine {
    slot = @given_up else return "{@reply}"
    (start, end) = (hours.moment_at(slot.span.start), hours.moment_at(slot.span.end))
    "{@reply}, gave up {slot.dock} from {start} to {end}"
  }
}

pub Reply is Shown {
  fn text(self) -> LogLine {
    about: LogLine = "{@file} with SHA-256 {@sha256}"
    (some(shipment), some(revision)) = (@shipment, @revision) else return "{about}: {@status}"
    outcome: LogLine = match (@dock, @start, @end) {
      (some(dock), some(start), some(end)) => "{@status} at {dock} from {start} to {end}"
      else => "{@status}"
    }

    "{about}, shipment {shipment}: {outcome}, revision {revision}"
  }
}

// Whether the reply names exactly this slot, or with none, names no slot at all.
pub spec fn Reply.names(self, given: Slot?) -> Bool {
  match given {
    some(slot) => @status is :booked | :conflict | :outdated | :not_amended
      and @dock == slot.dock
      and @start is some(start)
      and start.micros() == slot.span.start * 60_000_000
      and @end is some(end)
      and end.micros() == slot.span.end * 60_000_000
    none => @status is :no_slot | :over_limit | :outdated | :canceled | :invalid
      and @dock is none
      and @start is none
      and @end is none
  }
}

pub spec fn Reply.refuses(self, reason: Str) -> Bool {
  @status is :not_amended and @reason == reason
}

pub fn to_invalid_file(file: Str, sha256: Str, reason: Str) -> Reply {
  Reply { file, sha256, status: :invalid, reason }
}

pub fn to_valid_file(
  file: Str,
  sha256: Str,
  shipment: Str,
  revision: Revision,
  outcome: Outcome,
) -> Reply {
  reply = Reply { file, sha256, status: :no_slot, shipment, revision }
  match outcome {
    :booked(slot) => reply.with_slot(:booked, slot)
    :conflict(slot) => reply.with_slot(:conflict, slot)
    :no_slot => reply
    :over_limit => Reply { ..reply, status: :over_limit }
    :canceled => Reply { ..reply, status: :canceled }
    :outdated(some(slot)) => reply.with_slot(:outdated, slot)
    :outdated(none) => Reply { ..reply, status: :outdated }
    :not_amended(slot, obstacle) => Reply {
      ..reply.with_slot(:not_amended, slot),
      reason: obstacle.name,
    }
  }
}

fn Reply.with_slot(self, status: Status, slot: Slot) -> Reply {
  (start, end) = (hours.moment_at(slot.span.start), hours.moment_at(slot.span.end))
  Reply { ..self, status, dock: slot.dock, start, end }
}

// A reply is saved as the bytes that are sent, so that it's the same each time that it's offered.
pub data ReplyFile { id: FileId, content: Text }

const name_prefix = "SLOT-"

// `number` makes the name unique among one partner's replies.
pub fn Reply.to_file(self, number: Int, now: Moment) -> ReplyFile {
  claim json.means(result.content, self)
  claim number_of(result.id) == number

  (date, clock) = (time.date(now), time.time_of_day(now))
  id = FileId {
    name: "{name_prefix}{number}",
    date: (date.year * 100 + date.month) * 100 + date.day,
    time: ((clock.hour * 100 + clock.minute) * 100 + clock.second) * 10_000 + 1,
  }

  ReplyFile { id, content: json.encode(self) + "\n" }
}

// Returns the number that `to_file` was given.
pub fn number_of(id: FileId) -> Int? { (try id.name.strip_prefix(name_prefix)).to_int() }
