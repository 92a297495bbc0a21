// Limits how fast a caller can guess passwords.
import net
import server/rate
import ./commands { Code }
import ./ending { Denial }
import ./warehouse { Partner }

// A password has only 8 characters, so guesses are limited on private networks too, which
// server/auth_throttle leaves out.
const wrong_passwords = rate.Rate { name: "wrong passwords", burst: 30, n: 1, per: 2s }

// Returns only if this is the partner's password, and the caller had a try left.
pub fn check_password(peer: net.PeerKey?, partner: Partner, given: Str) {
  // A try is counted before it's checked, so that a right guess is refused like any other.
  key = guesser(peer, partner.code)
  charge = rate.try_charge(wrong_passwords, key, 1) else fail Denial.out_of_tries
  if not partner.has_password(given) {
    rate.commit(charge)
    fail Denial.wrong_password
  }

  rate.refund(wrong_passwords, charge)
}

// Returns whose wrong passwords are counted together. A private address may be a VPN's or a
// proxy's that all partners share, so there one partner's mistakes don't lock out the others.
fn guesser(peer: net.PeerKey?, code: Code) -> Text {
  match peer {
    some(address) if address.is_public => "{address.network}"
    else => "{peer?.network else 0} {code}"
  }
}
