// What the warehouse supplies in its config file.
import json { Json }
import sha256
import ./commands { Code, Password }

// A field is padded with spaces, so a value that had one might never match what's received.
fn is_word(text: Str) -> Bool {
  not text.is_empty() and text.bytes.all(byte => byte is '!'..='~')
}

type GivenCode = Code where is_word(it), "must be 1 to 25 ASCII characters, with no spaces"
type GivenPassword = Password where is_word(it), "must be 1 to 8 ASCII characters, with no spaces"

pub data Partner {
  code: GivenCode,
  password: GivenPassword,      // what the partner sends us
  our_password: GivenPassword,  // what we send the partner
}

pub data Warehouse { code: GivenCode, partners: List<Partner> }
  where Set.of(partners.map(partner => partner.code)).size == partners.size,
    "two partners have the same code"

pub Warehouse is Json

pub fn Warehouse.partner(self, code: Str) -> Partner? {
  @partners.first_where(partner => partner.code == code)
}

pub fn Partner.has_password(self, given: Str) -> Bool {
  sha256.constant_time_eq(sha256.sha256(given), sha256.sha256(@password))
}
