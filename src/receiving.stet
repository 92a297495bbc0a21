// Receives one file from the partner.
must only panic explicitly  // Its numbers are whatever the partner chose.

import server/listener { Connection }
import server/rules
import server/saved_state
import server/store
import ./abort { Abort }
import ./archive { Archive }
import ./bookings { Bookings }
import ./commands { block_size, Command, FileStart, Position }
import ./incoming { Incoming, Refusal }
import ./link
import ./notice
import ./sign_in { Session }
import ./site { Site }
import ./state { database, Delivery, State }
import ./subrecords
import ./uploads { Attempt, Uploads }

spec fn data_in(command: Command?) -> [u8] {
  if command is some(:subrecords(bytes)) { subrecords.carried(bytes) } else { [] }
}

// The bytes in all the data buffers that the partner has sent during this call, in order.
spec fn data_received() -> [u8] { link.receive.calls.flat_map(call => data_in(call.result)) }

// Returns whether it asked the partner for the turn.
pub fn receive_file(
  edit connection: Connection,
  site: Site,
  session: Session,
  start: FileStart,
) -> Bool {
  // It removes no rows but those of unfinished files and freed slots, so nothing that's owed is
  // struck off here.
  claim never uses store.Table.remove except [
    Bookings.free_slot,
    Uploads.begin,
    Uploads.forget,
    saved_state.Store,
  ]
  claim never uses store.Table.remove_range except [Uploads.forget, saved_state.Store]
  claim never uses store.Table.clear except [saved_state.Store]

  // The partner is told to go on from just where the kept blocks end.
  claim before link.send(_, command) {
    if command is :accept_start(position) {
      last begin_upload returned (_, held) and position * block_size == held.size
    }
  }

  // What's saved is those blocks and then all that followed, and has the size that End File gave.
  claim before Archive.save(_, content) {
    last begin_upload returned (_, held)
      and content == held + data_received()
      and last link.receive returned :end_file(size)
      and content.size == size
  }

  // So if the kept blocks are from a file, and the partner sends that file from the position that
  // it's told, then just that file is saved.
  claim before Archive.save(_, content) {
    last begin_upload returned (_, held) and any link.send(_, command) returned _ {
      command is :accept_start(position) and every original: List<u8> {
        if held.is_prefix_of(original)
            and original.slice(position * block_size, original.size) == data_received() {
          content == original
        }
      }
    }
  }

  // The partner only hears that its file is accepted once that file is stored and recorded.
  claim before link.send(_, command) {
    if command is :accept_end(_) { store_file returned _ }
  }

  claim before store_file(_, sender, offered, _, _) { sender == session and offered == start }

  // What's kept for a later try is the start of the same bytes.
  claim before keep_new_blocks(attempt, file, _) {
    last begin_upload returned (begun, held)
      and attempt == begun
      and file.content.is_prefix_of(held + data_received())
  }

  (attempt, held) = begin_upload(site, session, start) catch Refusal(refusal) {
    // Only a change of direction could let the same file in later.
    may_retry = refusal is :wrong_direction
    link.send(edit connection, :refuse_start(refusal.number, may_retry, refusal.detail))
    return false
  }

  var file = Incoming.resume(held)
  link.send(edit connection, :accept_start(file.whole_blocks()))
  size = receive_data(edit connection, session, attempt, edit file)
  store_file(site, session, start, file, size) catch Refusal(refusal) {
    // Any of its blocks may be at fault, so the next attempt mustn't build on them.
    database.change(
      rules.no_caller(),
      (state, _) => state.uploads.forget(session.partner, start.id),
    )
    link.send(edit connection, :refuse_end(refusal.number, refusal.detail))
    return false
  }

  // We now owe a receipt and a reply, and a partner that keeps the turn may leave without them.
  link.send(edit connection, :accept_end(wants_turn: true))
  true
}

fn begin_upload(site: Site, session: Session, start: FileStart) -> (Attempt, List<u8>) {
  claim if succeeds {
    any Uploads.begin(_, partner, offered, _) returned begun {
      partner == session.partner and offered == start and begun == result
    }
  }

  claim if succeeds { result.1.size % block_size == 0 }

  if session.our_direction is :send_only { fail Refusal.wrong_direction }
  if incoming.refusal_to_start(start, session.partner, site.warehouse.code) is some(refusal) {
    fail refusal
  }

  limit: Position = if session.can_restart { start.restart } else { 0 }
  database.change(
    rules.no_caller(),
    (state, _) => state.begin_upload(session.partner, start, limit),
  )
}

// Reads up to End File, and returns the size that it gives. What has arrived is kept before more
// credit is granted, and when the session ends.
fn receive_data(
  edit connection: Connection,
  session: Session,
  attempt: Attempt,
  edit file: Incoming,
) -> Int {
  claim if succeeds {
    last link.receive returned :end_file(size) and size == result
  }

  claim file.is_too_big or fails or file.content == old file.content + data_received()
  claim before keep_new_blocks(keeper, so_far, _) {
    keeper == attempt and so_far.content.is_prefix_of(old file.content + data_received())
  }

  loop {
    invariant file.content.is_prefix_of(old file.content + data_received())
    invariant file.is_too_big or file.content == old file.content + data_received()

    kept = file.whole_blocks()
    end = receive_window(edit connection, session, edit file) catch e {
      session.place.free_early()  // The partner may call again before the blocks are on disk.
      as_cleanup(() => keep_new_blocks(attempt, file, kept))  // A shutdown cancels this task.
      fail e
    }

    if end is some(size) { return size }
    keep_new_blocks(attempt, file, kept)
    link.send(edit connection, :set_credit)
  }
}

// Reads as many buffers as one grant of credit allows. If the file ends first, returns its size.
fn receive_window(edit connection: Connection, session: Session, edit file: Incoming) -> Int? {
  claim if succeeds and result is some(size) { last link.receive returned :end_file(size) }
  claim file.content.is_prefix_of(old file.content + data_received())
  claim file.is_too_big or fails or file.content == old file.content + data_received()
  claim if old file.is_too_big { file == old file }

  for _ in 0..session.credit {
    invariant file.content.is_prefix_of(old file.content + data_received())
    invariant file.is_too_big or file.content == old file.content + data_received()
    invariant if old file.is_too_big { file == old file }

    match link.receive(edit connection) {
      :subrecords(bytes) => {
        if 1 + bytes.size > session.buffer_size {
          fail Abort { code: :buffer_size, detail: "that buffer is larger than was agreed" }
        }

        file.add(subrecords.unpack(bytes))
      }
      :end_file(size) => return size
      else => fail link.out_of_turn("DATA or EFID")
    }
  }

  none
}

fn keep_new_blocks(attempt: Attempt, file: Incoming, kept: Size) {
  claim before Uploads.keep(_, keeper, content) { keeper == attempt and content == file.content }

  if file.whole_blocks() == kept { return }
  room = uploads.room()
  database.change(
    rules.no_caller(),
    (state, _) => state.uploads.keep_within(room, attempt, file.content),
  )
}

// The file is saved before it's recorded, so a crash between the two only means that it's resent.
fn store_file(site: Site, session: Session, start: FileStart, file: Incoming, size: Int) {
  // Only a file of the size that its sender gave is saved, and it's recorded only after that.
  claim before Archive.save(_, content) { content == file.content and content.size == size }
  claim before Archive.save(_, _) { file.refusal_to_end(size, start.description) is none }
  claim before saved_state.Database.change(_, _, _) { Archive.save returned _ }

  // It's recorded as this partner's file, and its slot is for the notice in the bytes that were
  // saved.
  claim before State.accept(_, warehouse, delivery, _) {
    warehouse == site.warehouse
      and delivery.partner == session.partner
      and delivery.id == start.id
      and any Archive.save(_, _) returned saved { delivery.saved == saved }
      and any notice.read(content) returned reading {
        content == file.content and delivery.reading == reading
      }
  }

  claim if succeeds {
    State.accept returned _ and saved_state.Database.change returned _
  }

  if file.refusal_to_end(size, start.description) is some(refusal) { fail refusal }
  saved = site.archive.save(file.content)
  delivery = Delivery {
    partner: session.partner,
    id: start.id,
    saved,
    reading: notice.read(file.content),
  }

  report = database.change(
    rules.no_caller(),
    (state, tx) => state.accept(site.warehouse, delivery, tx.now),
  )
  Log.line("stored a file from {session.partner}: {report}")
}
