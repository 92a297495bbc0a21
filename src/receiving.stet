// Receives one file from the partner.
import server/listener { Connection }
import server/rules
import server/saved_state
import ./abort { Abort }
import ./archive { Archive }
import ./commands { FileStart }
import ./incoming { Incoming, Refusal }
import ./link
import ./notice
import ./sign_in { Session }
import ./state { database, Delivery }
import ./subrecords
import ./uploads { Attempt }
import ./warehouse { Warehouse }

// What every session works with.
pub data Site { warehouse: Warehouse, archive: Archive }

pub fn receive_file(edit connection: Connection, site: Site, session: Session, start: FileStart) {
  (attempt, held) = begin_upload(site, session, start) catch Refusal(refusal) {
    // Only a change of direction could let the same file in later.
    may_retry = refusal is :wrong_direction
    return link.send(edit connection, :refuse_start(refusal.number, may_retry, refusal.detail))
  }

  var file = Incoming.resume(held)
  link.send(edit connection, :accept_start(file.whole_blocks()))
  size = receive_data(edit connection, session, attempt, edit file)
  store_file(site, session, start, file, size) catch Refusal(refusal) {
    // Any of its blocks may be at fault, so the next attempt mustn't build on them.
    database.change(
      rules.no_caller(),
      (state, _) => state.uploads.forget(session.partner, start.id),
    )
    return link.send(edit connection, :refuse_end(refusal.number, refusal.detail))
  }

  // We now owe a receipt and a reply, and a partner that keeps the turn may leave without them.
  link.send(edit connection, :accept_end(wants_turn: true))
}

fn begin_upload(site: Site, session: Session, start: FileStart) -> (Attempt, List<u8>) {
  if session.our_direction is :send_only { fail Refusal.wrong_direction }
  if incoming.refusal_to_start(start, session.partner, site.warehouse.code) is some(refusal) {
    fail refusal
  }

  limit = if session.can_restart { start.restart } else { 0 }
  database.change(rules.no_caller(), (state, _) => {
    if state.files.has((session.partner, start.id)) { fail Refusal.duplicate }
    state.uploads.begin(session.partner, start, limit)
  })
}

// Reads up to End File, and returns the size that it gives. What has arrived is kept before more
// credit is granted, and when the session ends.
fn receive_data(
  edit connection: Connection,
  session: Session,
  attempt: Attempt,
  edit file: Incoming,
) -> Int {
  loop {
    kept = file.whole_blocks()
    end = receive_window(edit connection, session, edit file) catch e {
      as_cleanup(() => keep_new_blocks(attempt, file, kept))  // A shutdown cancels this task.
      fail e
    }

    if end is some(size) { return size }
    keep_new_blocks(attempt, file, kept)
    link.send(edit connection, :set_credit)
  }
}

// Reads as many buffers as one grant of credit allows. If the file ends first, returns its size.
fn receive_window(edit connection: Connection, session: Session, edit file: Incoming) -> Int? {
  for _ in 0..session.credit {
    match link.receive(edit connection) {
      :subrecords(bytes) => {
        if 1 + bytes.size > session.buffer_size {
          fail Abort { code: :buffer_size, detail: "that buffer is larger than was agreed" }
        }

        file.add(subrecords.unpack(bytes))
      }
      :end_file(size) => return size
      else => fail link.out_of_turn("DATA or EFID")
    }
  }

  none
}

fn keep_new_blocks(attempt: Attempt, file: Incoming, kept: Size) {
  if file.whole_blocks() == kept { return }
  database.change(rules.no_caller(), (state, _) => state.uploads.keep(attempt, file.content))
}

// The file is saved before it's recorded, so a crash between the two only means that it's resent.
fn store_file(site: Site, session: Session, start: FileStart, file: Incoming, size: Int) {
  // Only a file of the size that its sender gave is saved, and it's recorded only after that.
  claim before Archive.save(_, content) { content == file.content and content.size == size }
  claim before saved_state.Database.change(_, _, _) { Archive.save returned _ }

  if file.refusal_to_end(size, start.description) is some(refusal) { fail refusal }
  saved = site.archive.save(file.content)
  delivery = Delivery {
    partner: session.partner,
    id: start.id,
    saved,
    reading: notice.read(file.content),
  }

  reply = database.change(
    rules.no_caller(),
    (state, tx) => state.accept(site.warehouse, delivery, tx.now),
  )
  Log.line("stored a file from {session.partner}: {reply}")
}
