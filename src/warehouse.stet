// What the warehouse supplies in its config file.
import json { Json }
import sha256
import tzdata
import zone { Zone }
import ./commands { Code, Password }
import ./hours { Shift }

// A field is padded with spaces, so a value that had one might never match what's received.
pub fn is_word(text: Str) -> Bool {
  not text.is_empty() and text.bytes.all(byte => byte is '!'..='~')
}

type GivenCode = Code where is_word(it), "must be 1 to 25 ASCII characters, with no spaces"
type GivenPassword = Password where is_word(it), "must be 1 to 8 ASCII characters, with no spaces"
type BookingLimit = Int where 1 <= it <= 100_000
pub type OfferLimit = Int where 1 <= it <= 100

pub data Partner {
  code: GivenCode,
  password: GivenPassword,             // what the partner sends us
  our_password: GivenPassword,         // what we send the partner
  max_bookings: BookingLimit? = none,  // how many slots it may have that aren't over
  max_offers: OfferLimit? = none,      // how many times it's offered each reply
}

pub type Pallets = Int where 1 <= it <= 1000

type DockName = Text where 1 <= it.size <= 64
type ZoneName = Text where tzdata.load(it) is not none, "must be a zone such as Europe/Berlin"
type Minutes = Int where 0 <= it <= 1440
type Days = Int where 1 <= it <= 366

pub data Dock { name: DockName, max_pallets: Pallets, hours: List<Shift> }

pub data Warehouse {
  code: GivenCode,
  partners: List<Partner>,
  time_zone: ZoneName,
  docks: List<Dock>,
  minutes_per_truck: Minutes,
  minutes_per_pallet: Minutes,
  days_ahead: Days = 90,  // how far ahead a slot may be booked
}
  where are_distinct(partners.map(partner => partner.code)), "two partners have the same code",
    are_distinct(docks.map(dock => dock.name)), "two docks have the same name",
    minutes_per_truck + minutes_per_pallet > 0, "unloading has to take some time"

fn are_distinct(names: [Text]) -> Bool { Set.of(names).size == names.size }

pub Warehouse is Json

pub fn Warehouse.partner(self, code: Str) -> Partner? {
  @partners.first_where(partner => partner.code == code)
}

pub fn Warehouse.local_zone(self) -> Zone {
  tzdata.load(@time_zone) else panic("the zone was checked when the config was read")
}

pub fn Warehouse.minutes_to_unload(self, pallets: Pallets) -> Int {
  @minutes_per_truck + pallets * @minutes_per_pallet
}

pub fn Partner.has_password(self, given: Str) -> Bool {
  claim result == (given == @password)

  // The digests come first, so that the time this takes says nothing about a wrong guess.
  sha256.constant_time_eq(sha256.sha256(given), sha256.sha256(@password)) and given == @password
}

// Whether any of the config's passwords is somewhere in this text.
pub fn Warehouse.has_password_in(self, text: Str) -> Bool {
  @partners.any(partner => is_in(partner.password, text) or is_in(partner.our_password, text))
}

// Unlike `contains`, this takes no longer for a near miss.
fn is_in(password: [u8], text: [u8]) -> Bool {
  for end in password.size..=text.size {
    if sha256.constant_time_eq(text[end - password.size..end], password) { return true }
  }

  false
}
