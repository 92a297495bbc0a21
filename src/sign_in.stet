// Starts a session: finds out which partner is calling, and agrees on its terms.
import server/listener { Connection, EndReason }
import server/rate
import ./abort { Abort }
import ./commands { BufferSize, Code, Credit, Direction, SessionStart }
import ./ending { Denial, NotSignedIn }
import ./guesses
import ./link { PartnerLeft }
import ./places { Place, Places }
import ./warehouse { OfferLimit, Partner, Warehouse }

// Together these let a partner send 1 MiB before it has to wait for us.
const max_buffer_size = 16_384
const max_credit = 64

// Start Session and End Session both fit. A full listener wouldn't end a caller that's slowly
// sending something much larger.
const max_first_command_size = 1024

// Only `sign_in` can make one, so code that has a Session knows who the partner is.
pub unique type Session {
  pub readonly partner: Code,
  pub readonly place: Place,
  pub readonly buffer_size: BufferSize,
  pub readonly credit: Credit,
  pub readonly our_direction: Direction,
  pub readonly can_restart: Bool,
  pub readonly max_offers: OfferLimit?,
}

// Whether the caller has given this partner's code and password.
spec fn has_identified_as(partner: Partner) -> Bool {
  any link.receive(_) returned command {
    command is :start_session(offer)
      and offer.code == partner.code
      and offer.password == partner.password
  }
}

pub fn sign_in(edit connection: Connection, warehouse: Warehouse) -> Session
    fails NotSignedIn | EndReason {
  claim if succeeds {
    any partner in warehouse.partners {
      has_identified_as(partner)
        and result.partner == partner.code
        and result.max_offers == partner.max_offers
    }
  }

  // The password that we keep for a partner is only sent to that partner.
  claim before link.send(_, command) {
    command is :start_session(answer) and any partner in warehouse.partners {
      has_identified_as(partner) and answer.password == partner.our_password
    }
  }

  // Only a partner takes one of its places, and no session starts without one.
  claim before Places.enter(code) {
    any partner in warehouse.partners { has_identified_as(partner) and code == partner.code }
  }

  claim if succeeds { Places.enter(result.partner) returned some(_) }

  address = connection.address()  // It can't be had once the connection has closed.
  connection.send(link.frame(commands.ready_message))
  offer = receive_offer(edit connection) catch e {
    match e {
      Abort(abort) => fail NotSignedIn { ending: :aborted(abort), address }
      PartnerLeft(left) => fail NotSignedIn { ending: :caller_left(left.code, text: none), address }
      EndReason(reason) => fail reason
    }
  }

  partner = identify(connection, warehouse, offer) catch denial {
    fail NotSignedIn { ending: denial.ending_for(offer.code, warehouse), address }
  }

  place = Places.enter(partner.code)
    else fail NotSignedIn { ending: :denied(:no_place, offer.code), address }

  answer = SessionStart {
    code: warehouse.code,
    password: partner.our_password,
    buffer_size: min(offer.buffer_size, max_buffer_size),
    direction: offer.direction.mirror,
    can_restart: offer.can_restart,
    credit: min(offer.credit, max_credit),
  }

  link.send(edit connection, :start_session(answer))
  Session {
    partner: partner.code,
    place,
    buffer_size: answer.buffer_size,
    credit: answer.credit,
    our_direction: answer.direction,
    can_restart: answer.can_restart,
    max_offers: partner.max_offers,
  }
}

fn receive_offer(edit connection: Connection) -> SessionStart {
  :start_session(offer) =
    link.receive(edit connection, max_first_command_size) else fail link.out_of_turn("SSID")
  offer
}

fn identify(connection: Connection, warehouse: Warehouse, offer: SessionStart) -> Partner {
  claim if succeeds {
    warehouse.partners.has(result)
      and result.code == offer.code
      and result.password == offer.password
  }

  // No password is checked unless the try was within the limit.
  claim before Partner.has_password(_, _) { rate.try_charge returned some(_) }

  partner = warehouse.partner(offer.code) else fail Denial.unknown_code
  guesses.check_password(Net.peer_key(connection.socket), partner, offer.password)
  partner
}
