// Receives one file from the partner.
import server/listener { Connection }
import server/rules
import ./abort { Abort }
import ./archive { Archive }
import ./commands { FileStart }
import ./incoming { Incoming, Refusal }
import ./link
import ./sign_in { Session }
import ./state { database }
import ./subrecords
import ./warehouse { Warehouse }

// What every session works with.
pub data Site { warehouse: Warehouse, archive: Archive }

pub fn receive_file(edit connection: Connection, site: Site, session: Session, start: FileStart) {
  if refusal_to_start(site, session, start) is some(refusal) {
    // Only a change of direction could let the same file in later.
    may_retry = refusal is :wrong_direction
    return link.send(edit connection, :refuse_start(refusal.number, may_retry, refusal.detail))
  }

  var file = Incoming()
  link.send(edit connection, :accept_start(0))
  size = receive_data(edit connection, session, edit file)
  store_file(site, session, start, file, size) catch Refusal(refusal) {
    return link.send(edit connection, :refuse_end(refusal.number, refusal.detail))
  }

  // We now owe a receipt, and a partner that keeps the turn may end the session without it.
  link.send(edit connection, :accept_end(wants_turn: true))
}

fn refusal_to_start(site: Site, session: Session, start: FileStart) -> Refusal? {
  if session.our_direction is :send_only { return :wrong_direction }
  refusal = incoming.refusal_to_start(start, session.partner, site.warehouse.code)
  if refusal is not none { return refusal }
  if database.state().files.has((session.partner, start.id)) { :duplicate } else { none }
}

// Reads up to End File, and returns the size that it gives.
fn receive_data(edit connection: Connection, session: Session, edit file: Incoming) -> Int {
  loop {
    for _ in 0..session.credit {
      match link.receive(edit connection) {
        :subrecords(bytes) => {
          if 1 + bytes.size > session.buffer_size {
            fail Abort { code: :buffer_size, detail: "that buffer is larger than was agreed" }
          }

          file.add(subrecords.unpack(bytes))
        }
        :end_file(size) => return size
        else => fail link.out_of_turn("DATA or EFID")
      }
    }

    link.send(edit connection, :set_credit)
  }
}

// The file is saved before it's recorded, so a crash between the two only means that it's resent.
fn store_file(site: Site, session: Session, start: FileStart, file: Incoming, size: Int) {
  if file.refusal_to_end(size, start.description) is some(refusal) { fail refusal }
  saved = site.archive.save(file.content)
  database.change(rules.no_caller(), (state, _) => state.add_file(session.partner, start.id, saved))
  Log.line("stored file {start.id.name} from {session.partner} as {saved.digest}")
}
