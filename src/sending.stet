// Uses our turn to send the partner what it's owed.
import server/listener { Connection }
import server/rules
import ./commands { Code, Receipt }
import ./link
import ./sign_in { Session }
import ./state { database }

// Returns false if there was nothing to send.
pub fn take_turn(edit connection: Connection, our_code: Code, session: Session) -> Bool {
  var has_spoken = false
  while database.state().next_receipt(session.partner) is some((number, id)) {
    send_receipt(edit connection, Receipt { id, destination: session.partner, origin: our_code })
    database.change(rules.no_caller(), (state, _) => state.settle_receipt(session.partner, number))
    has_spoken = true
  }

  has_spoken
}

// Returns only once the partner says that it has the receipt.
fn send_receipt(edit connection: Connection, receipt: Receipt) {
  link.send(edit connection, :receipt(receipt))
  if link.receive(edit connection) is not :ready_to_receive { fail link.out_of_turn("RTR") }
}
