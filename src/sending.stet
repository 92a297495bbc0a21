// Sends the partner what it's owed, and notes what it has taken.
import server/listener { Connection }
import server/rules
import server/saved_state
import ./archive
import ./commands { block_size, Code, FileId, FileStart, Receipt }
import ./link
import ./reply { ReplyFile }
import ./sign_in { Session }
import ./state { database, FileNumber, State }
import ./subrecords

// Returns false if there was nothing to send. `last_offered` keeps a session from offering any
// reply twice.
pub fn take_turn(
  edit connection: Connection,
  our_code: Code,
  session: Session,
  edit last_offered: FileNumber,
) -> Bool {
  // A partner is only offered its own replies.
  claim before offer_reply(_, _, _, offered) {
    last State.next_reply(_, session.partner, _) returned some((_, file)) and offered == file
  }

  // The only reply that's settled here is one that this partner has just refused for good.
  claim before settle_reply(owner, id) {
    owner == session.partner and last carry_through(_, _, file) returned :unwanted and file.id == id
  }

  // An offer is only counted under max_offers, for its own reply, and once, after it's been sent.
  claim before count_offer(owner, number) {
    owner == session.partner
      and session.max_offers is not none
      and last State.next_reply(_, owner, _) returned some((owed, file))
      and owed == number
      and last offer_reply(_, _, _, file) returned _
      and count_offer.calls.size < offer_reply.calls.size
  }

  // Under max_offers, every offer is counted before its answer is read.
  claim before carry_through(_, _, _) {
    if session.max_offers is not none { count_offer.calls.size == offer_reply.calls.size }
  }

  // A reply is only retired when the partner has had all its offers, and has answered the last.
  claim before retire_reply(owner, number, id) {
    owner == session.partner
      and session.max_offers is some(limit)
      and last count_offer(owner, number) returned some(count)
      and count >= limit
      and last State.next_reply(_, owner, _) returned some((owed, file))
      and owed == number
      and file.id == id
      and last carry_through(_, _, file) returned (:accepted(_) | :put_off)
  }

  // A last offer retires its reply, unless the turn is cut short or has a refusal for good.
  claim if succeeds and session.max_offers is some(limit) {
    after count_offer(owner, number) returned counted {
      (counted else 0) < limit
        or retire_reply(owner, number, _) returned _
        or settle_reply returned _
    }
  }

  claim before send_receipts(_, _, partner) { partner == session.partner }

  has_sent_receipts = send_receipts(edit connection, our_code, session.partner)
  if session.our_direction is :receive_only { return has_sent_receipts }

  offered_before = last_offered
  while database.state().next_reply(session.partner, last_offered) is some((number, file)) {
    invariant session.max_offers is none or count_offer.calls.size == offer_reply.calls.size

    last_offered = number
    offer_reply(edit connection, our_code, session, file)

    // The count is saved before the answer is read, so an offer that's cut short counts too.
    count = if session.max_offers is none { none } else { count_offer(session.partner, number) }

    // This fails if the session is cut short, and then even a last offer leaves its reply owed.
    answer = carry_through(edit connection, session, file)
    if answer is :unwanted {
      settle_reply(session.partner, file.id)
    } else if is_last_offer(count, session.max_offers) {
      retire_reply(session.partner, number, file.id)
    }

    if answer is :accepted(wants_turn) and wants_turn { break }
  }

  has_sent_receipts or last_offered != offered_before
}

// An offer has no count if there's no limit, or if another session has ended its reply.
fn is_last_offer(count: Int?, max_offers: Int?) -> Bool {
  count is some(offers) and max_offers is some(limit) and offers >= limit
}

// ## Receipts

// Returns false if none was owed.
fn send_receipts(edit connection: Connection, our_code: Code, partner: Code) -> Bool {
  // A receipt is owed until the partner has answered it.
  claim before settle_receipt(_, _) { last send_receipt returned _ }

  // The one that's struck off is the partner's own, and the one that it answered.
  claim before settle_receipt(owner, number) {
    owner == partner
      and last State.next_receipt(_, partner) returned some((owed, id))
      and owed == number
      and last send_receipt(_, sent) returned _
      and sent == Receipt { id, destination: partner, origin: our_code }
  }

  // No receipt is sent but one that's owed.
  claim before send_receipt(_, sent) {
    last State.next_receipt(_, partner) returned some((_, id)) and sent.id == id
  }

  var has_sent = false
  while database.state().next_receipt(partner) is some((number, id)) {
    send_receipt(edit connection, Receipt { id, destination: partner, origin: our_code })
    settle_receipt(partner, number)
    has_sent = true
  }

  has_sent
}

// Returns only once the partner says that it has the receipt.
fn send_receipt(edit connection: Connection, receipt: Receipt) {
  claim if succeeds { last link.receive returned :ready_to_receive }
  claim before link.receive(_) {
    last link.send(_, sent) returned _ and sent == :receipt(receipt)
  }

  link.send(edit connection, :receipt(receipt))
  if link.receive(edit connection) is not :ready_to_receive { fail link.out_of_turn("RTR") }
}

fn settle_receipt(partner: Code, number: FileNumber) {
  claim before State.settle_receipt(_, owner, settled) { owner == partner and settled == number }

  database.change(rules.no_caller(), (state, _) => state.settle_receipt(partner, number))
}

// Answers the partner's receipt for a reply. One that matches nothing is answered too, since it may
// be a repeat.
pub fn take_receipt(
  edit connection: Connection,
  our_code: Code,
  session: Session,
  receipt: Receipt,
) {
  // A partner can only strike off its own reply, by a receipt from itself to us that names it.
  claim before settle_reply(owner, id) {
    owner == session.partner
      and receipt == Receipt { id, destination: our_code, origin: session.partner }
  }

  if receipt.destination == our_code and receipt.origin == session.partner {
    settle_reply(session.partner, receipt.id)
  }

  link.send(edit connection, :ready_to_receive)
}

// ## Replies

fn offer_reply(edit connection: Connection, our_code: Code, session: Session, file: ReplyFile) {
  claim before link.send(_, command) {
    if command is :start_file(start) {
      start.id == file.id and start.destination == session.partner
    }
  }

  // It returns only once its one Start File has left.
  claim link.send.calls.size <= 1
  claim if succeeds {
    last link.send(_, command) returned _ and command is :start_file(_)
  }

  claim if succeeds {
    after link.send(_, _) returned _ { Connection.flush returned _ }
  }

  // A reply is only a few hundred bytes, so it always starts from its first.
  start = FileStart {
    id: file.id,
    destination: session.partner,
    origin: our_code,
    blocks: file.content.size.ceil_div(block_size),
    description: "sha256:{archive.digest_of(file.content)}",
  }

  link.send(edit connection, :start_file(start))
  connection.flush()  // An offer mustn't be counted while it's still in our buffer.
}

// An accepted reply is still owed until the partner's receipt for it arrives, or it's retired.
type Answer = accepted(wants_turn: Bool) | put_off | unwanted

// Reads the answer to an offer, and sends the reply if the partner will take it.
fn carry_through(edit connection: Connection, session: Session, file: ReplyFile) -> Answer {
  // It's unwanted only if the partner has said not to offer it again, whatever its reason.
  claim if succeeds and result is :unwanted {
    last link.receive returned :refuse_start(_, may_retry, _) and not may_retry
  }

  claim before send_data(_, _, content) { content == file.content.bytes }

  match link.receive(edit connection) {
    :accept_start(0) => {}
    :refuse_start(code, may_retry, detail) => {
      Log.line("{session.partner} refused {file.id.name} with code {code}: {detail}")
      return if may_retry { :put_off } else { :unwanted }
    }
    else => fail link.out_of_turn("SFPA from position 0, or SFNA")
  }

  send_data(edit connection, session, file.content)
  link.send(edit connection, :end_file(file.content.size))
  match link.receive(edit connection) {
    :accept_end(wants_turn) => :accepted(wants_turn)
    :refuse_end(code, detail) => {
      Log.line("{session.partner} didn't keep {file.id.name}, with code {code}: {detail}")
      :put_off
    }
    else => fail link.out_of_turn("EFPA or EFNA")
  }
}

// A listener grants credit as soon as it's used up, so that's awaited even after the last buffer.
fn send_data(edit connection: Connection, session: Session, content: [u8]) {
  for index, buffer in subrecords.pack(content, session.buffer_size) {
    link.send(edit connection, :subrecords(buffer))
    if (index + 1) % session.credit == 0 and link.receive(edit connection) is not :set_credit {
      fail link.out_of_turn("CDT")
    }
  }
}

fn settle_reply(partner: Code, id: FileId) {
  claim before State.settle_reply(_, owner, settled) { owner == partner and settled == id }

  database.change(rules.no_caller(), (state, _) => state.settle_reply(partner, id))
}

// Saves the reply's new count and returns it, or none if another session has ended the reply.
fn count_offer(partner: Code, number: FileNumber) -> Int? {
  claim before State.count_offer(_, owner, counted) { owner == partner and counted == number }
  claim saved_state.Database.change.calls.size <= 1
  claim if succeeds {
    any State.count_offer(_, _, _) returned count { count == result }
  }

  database.change(rules.no_caller(), (state, tx) => {
    tx.allow_when_full()  // A reply that an older build stored may need a new row.
    state.count_offer(partner, number)
  })
}

fn retire_reply(partner: Code, number: FileNumber, id: FileId) {
  claim before State.retire_reply(_, owner, ended) { owner == partner and ended == number }
  claim if succeeds {
    State.retire_reply returned _ and saved_state.Database.change returned _
  }

  retired = database.change(rules.no_caller(), (state, _) => state.retire_reply(partner, number))
  if retired is some(count) {
    Log.line("stopped offering {id.name} to {partner} after offer {count}")
  }
}
