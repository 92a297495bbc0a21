// The contents of a shipping notice, or of a cancellation.
import json { Json }
import ./warehouse { is_word, Pallets }

// The supplier's own number for a truckload. Notices that share one are about the same truck.
pub type Shipment = Text
  where it.size <= 64 and is_word(it), "must be 1 to 64 ASCII characters, with no spaces"

type Sku = Text where not it.is_blank(), "can't be blank"
type Quantity = Int where it >= 1
pub data Item { sku: Sku, quantity: Quantity }

// Read as an Item, and then dropped. Items don't affect the slot, and keeping a large notice's
// would take several times the memory that its session is allowed.
pub type CheckedItem {}

pub CheckedItem is StandIn {
  fn from_stand_in(take _item: Item) -> CheckedItem? { CheckedItem {} }
  fn stand_in(self) -> Item { panic("a notice is never written") }
}

// Orders the files about one shipment, since they can overtake each other.
pub type Revision = Int where 1 <= it <= 1_000_000

pub data Notice {
  shipment: Shipment,
  arrival: Moment,
  pallets: Pallets,
  items: List<CheckedItem>,
  given_revision: Revision? = none,
  cancel: Bool? = none,
}

pub Notice is Json { given_revision as "revision" }

pub fn Notice.revision(self) -> Revision { @given_revision else 1 }

pub data Cancellation { shipment: Shipment, revision: Revision }
pub Cancellation is Json

// The one field that tells a cancellation from a notice.
data Intent is Json { cancel: Bool? = none }

// What a stored file turned out to be.
pub type Reading = notice(Notice) | cancellation(Cancellation) | invalid(reason: Text)

// The shipment that a valid file is about, and the file's revision.
pub spec fn Reading.subject(self) -> (Shipment, Revision)? {
  match self {
    :notice(notice) => (notice.shipment, notice.given_revision else 1)
    :cancellation(cancellation) => (cancellation.shipment, cancellation.revision)
    :invalid(_) => none
  }
}

pub fn read(content: [u8]) -> Reading {
  // It's tried as a notice first, so that a valid one, which may be large, is only read once.
  notice = json.decode<Notice>(content) catch e {
    intent = json.decode<Intent>(content) catch _ { return :invalid(reason_for(e)) }
    return if intent.cancel == true { read_cancellation(content) } else { :invalid(reason_for(e)) }
  }

  if notice.cancel == true { read_cancellation(content) } else { :notice(notice) }
}

fn read_cancellation(content: [u8]) -> Reading {
  :cancellation(json.decode<Cancellation>(content) catch e { return :invalid(reason_for(e)) })
}

fn reason_for(error: json.Error) -> Text {
  // The message can quote the file, which may be large.
  message = "{error}".first_bytes(200)

  // Where a value doesn't fit its type, the library may add advice for us, in parentheses.
  if error.cause is :invalid { message.cut_text(" (").0 } else { message }
}
