// The contents of a shipping notice.
import json { Json }
import ./warehouse { is_word, Pallets }

// The supplier's own number for a truckload. Notices that share one are about the same truck.
pub type Shipment = Text
  where it.size <= 64 and is_word(it), "must be 1 to 64 ASCII characters, with no spaces"

type Sku = Text where not it.is_blank(), "can't be blank"
type Quantity = Int where it >= 1
pub data Item { sku: Sku, quantity: Quantity }

pub data Notice { shipment: Shipment, arrival: Moment, pallets: Pallets, items: List<Item> }
pub Notice is Json

// What a stored file turned out to be.
pub type Reading = notice(Notice) | invalid(reason: Text)

pub fn read(content: [u8]) -> Reading {
  // The reason can quote the file, which may be large.
  :notice(json.decode<Notice>(content) catch e { return :invalid("{e}".first_bytes(200)) })
}
