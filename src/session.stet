// Runs one session, from its greeting to its End Session.
import error
import io
import server/listener { Connection, EndReason }
import server/saved_state
import ./abort { Abort }
import ./archive { Archive }
import ./ending { end_with_partner, end_with_stranger, NotSignedIn }
import ./incoming
import ./link { PartnerLeft }
import ./log_allowance { Allowance }
import ./receiving
import ./sending
import ./sign_in { Session }
import ./site { Site }
import ./state { State }

pub const options: listener.Options = listener.Options {
  idle_timeout: 2m,
  request_read_timeout: 2m,
  shutdown_timeout: 8s,
  memory_per_connection: 3 * incoming.max_file_size,  // A session holds a whole file.
}

pub fn handle_connection(edit connection: Connection, site: Site) {
  // No session removes, renames or rewrites a stored file, except by saving the same bytes again.
  claim never uses files except [Archive.save, saved_state.Store]

  // Until a caller has signed in, nothing is logged for it unless the allowance had a line left.
  claim before Log.line(_) {
    sign_in.sign_in returned _ or Allowance.spend returned some(_)
  } except [saved_state.Store]

  converse(edit connection, site) catch e {
    match e {
      NotSignedIn(stranger) => end_with_stranger(edit connection, stranger)
      Abort(abort) => end_with_partner(edit connection, :aborted(abort))
      PartnerLeft(left) => end_with_partner(edit connection, :caller_left(left.code, left.detail))
      io.Error(cause) => end_with_partner(edit connection, :cant_save("{cause}"))
      error.Error(cause) => end_with_partner(edit connection, :cant_save("{cause}"))
      EndReason(reason) => fail reason
    }
  }
}

fn converse(edit connection: Connection, site: Site) {
  claim sign_in.sign_in.calls.size <= 1

  // Wherever it's sent from, a receipt or a file is one that's owed to the partner that signed in.
  claim before link.send(_, command) {
    match command {
      :receipt(receipt) => any sign_in.sign_in(_, _) returned session {
        last State.next_receipt(_, session.partner) returned some((_, id)) and receipt.id == id
      }
      :start_file(start) => any sign_in.sign_in(_, _) returned session {
        last State.next_reply(_, session.partner, _) returned some((_, file))
          and start.id == file.id
      }
      :start_session(_) => sign_in.sign_in never returned _  // It holds our password.
      else => true
    }
  }

  session = sign_in.sign_in(edit connection, site.warehouse)
  var last_offered = 0
  loop {
    has_asked = listen(edit connection, site, session)
    has_sent = sending.take_turn(edit connection, site.warehouse.code, session, edit last_offered)

    // A partner that we interrupted may have more to send, even if another of its sessions has
    // since taken all that we had for it.
    if not has_asked and not has_sent { break }
    link.send(edit connection, :change_direction)
  }

  // A side that's given the turn unasked and has nothing to say ends the session.
  end_with_partner(edit connection, :normal)
}

// Answers the partner's commands until it hands over the turn. Returns whether we asked for it.
fn listen(edit connection: Connection, site: Site, session: Session) -> Bool {
  // A receipt is only taken as this partner's if this partner has just sent it.
  claim before sending.take_receipt(_, our_code, sender, taken) {
    our_code == site.warehouse.code
      and sender == session
      and last link.receive returned (:receipt(receipt) | :negative_receipt(receipt, _, _))
      and taken == receipt
  }

  var has_asked = false
  loop {
    match link.receive(edit connection) {
      :start_file(start) => if receiving.receive_file(edit connection, site, session, start) {
        has_asked = true
      }
      :receipt(receipt) =>
        sending.take_receipt(edit connection, site.warehouse.code, session, receipt)
      :negative_receipt(receipt, code, detail) => {
        Log.line("{session.partner} couldn't use {receipt.id.name}, with code {code}: {detail}")
        sending.take_receipt(edit connection, site.warehouse.code, session, receipt)
      }
      :change_direction => return has_asked
      else => fail link.out_of_turn("SFID, EERP, NERP or CD")
    }
  }
}
