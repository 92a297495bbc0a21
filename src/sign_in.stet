// Starts a session: finds out which partner is calling, and agrees on its terms.
import server/auth_throttle
import server/listener { Connection }
import ./abort { Abort }
import ./commands { BufferSize, Code, Credit, Direction, SessionStart }
import ./link
import ./warehouse { Partner, Warehouse }

// Together these let a partner send 1 MiB before it has to wait for us.
const max_buffer_size = 16_384
const max_credit = 64

// Only `sign_in` can make one, so code that has a Session knows who the partner is.
pub type Session {
  pub readonly partner: Code,
  pub readonly buffer_size: BufferSize,
  pub readonly credit: Credit,
  pub readonly our_direction: Direction,
  pub readonly can_restart: Bool,
}

pub fn sign_in(edit connection: Connection, warehouse: Warehouse) -> Session {
  connection.send(link.frame(commands.ready_message))
  :start_session(offer) = link.receive(edit connection) else fail link.out_of_turn("SSID")
  partner = identify(connection, warehouse, offer)
  answer = SessionStart {
    code: warehouse.code,
    password: partner.our_password,
    buffer_size: min(offer.buffer_size, max_buffer_size),
    direction: offer.direction.mirror,
    can_restart: offer.can_restart,
    credit: min(offer.credit, max_credit),
  }

  link.send(edit connection, :start_session(answer))
  Session {
    partner: partner.code,
    buffer_size: answer.buffer_size,
    credit: answer.credit,
    our_direction: answer.direction,
    can_restart: answer.can_restart,
  }
}

fn identify(connection: Connection, warehouse: Warehouse, offer: SessionStart) -> Partner {
  partner = warehouse.partner(offer.code)
    else fail Abort { code: :unknown_partner, detail: "that code isn't known here" }
  outcome = auth_throttle.attempt(
    auth_throttle.from_conn(connection.socket),
    () => if partner.has_password(offer.password) { some(true) } else { none },
  )
  match outcome {
    :valid(_) => partner
    :invalid => fail Abort { code: :wrong_password, detail: "that isn't the password" }
    :try_later => fail Abort { code: :no_resources, detail: "too many wrong passwords" }
  }
}
