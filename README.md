# Dock notices
An OFTP2 server (RFC 5024) for a warehouse. Suppliers connect and send shipping notices. For each one they get a receipt, and a reply with the earliest free dock slot. Sessions aren't encrypted, so passwords and notices are readable on the network: use a private one, or a VPN.

## Running it
    stet build
    tmp/main --listen 127.0.0.1:3305 --config demo/warehouse.json --data data

In another terminal, play a supplier:

    python3 demo/supplier.py 127.0.0.1:3305 O0013ACME ANVIL demo/notice.json

Each received file is kept as `data/notices/SHA256`, and the log has a line with its sender, its digest and its slot. The rest of `data` holds the bookings, unfinished files and what's still owed.

## The warehouse's config
[demo/warehouse.json](demo/warehouse.json) has every field. It's read at startup.
- `code` is the warehouse's Odette code. Each partner has a `code`, the `password` that it sends, and `our_password`, which it's sent.
- Each dock has a `name`, `max_pallets` and weekly `hours` in `time_zone`. A shift whose `to` isn't later than its `from` ends the next day.
- A slot lasts `minutes_per_truck`, plus `minutes_per_pallet` for each pallet. It has to end within `days_ahead` days (90 by default, 366 at most).

## Notices and replies
A notice is a JSON file of up to 8 MiB, sent in format U or T.

    {"shipment": "ASN-1001", "arrival": "2027-01-12T08:10:00+01:00", "pallets": 12,
     "items": [{"sku": "ANVIL-50KG", "quantity": 96}]}

It needs each of these fields exactly once, or it's answered with `invalid`. Any other field, of the notice or of an item, is kept but ignored.

| Field | Rule |
|-|-|
| `shipment` | The supplier's own number for the truckload: 1 to 64 ASCII characters, with no spaces |
| `arrival` | An RFC 3339 date and time, with its seconds and its offset or `Z`. One that's in the past counts as now when the slot is chosen |
| `pallets` | A whole number from 1 to 1,000 |
| `items` | A list, which may be empty. Each item needs a `sku` that isn't blank, and a `quantity` that's a whole number of at least 1, with no exponent. Items don't affect the slot |

OFTP2 has no checksum of its own, so give the file the description `sha256:HEX` in Start File. It's then refused unless every byte matches, even after a restart. Without that, the server relies on a file's name and stamp never being reused for other contents.

Each stored file gets a receipt (EERP), and a reply named `SLOT-n`, with its times in UTC:

    {"file": "NOTICE.JSON", "sha256": "b774…", "status": "booked", "shipment": "ASN-1001",
     "dock": "Dock 1", "start": "2027-01-12T07:10:00.000Z", "end": "2027-01-12T07:44:00.000Z"}

| `status` | Meaning |
|-|-|
| `booked` | This is the shipment's slot, whether it's new or the notice was resent |
| `conflict` | The shipment already has this slot, for another arrival or number of pallets. Nothing changed |
| `no_slot` | No dock can take that load between its arrival and `days_ahead`. Nothing was booked |
| `invalid` | The file isn't a notice, and `reason` says why |

## What's left out
- TLS, secure authentication, encrypted or signed files, signed receipts, and file compression. These are refused. An offer of buffer compression or special logic is declined, and the session goes on.
- Record formats F and V, revisions before 2.0, forwarding to other sites, and calling a supplier. The server accepts negative receipts, but never sends one.
- Amending or canceling a booking, holidays, a view of the schedule, and clearing out old notices. A partner that has signed in has no quota on bookings or stored files.

## What's proved, and what isn't
Proved, taking the store's library and the file system at their word:
- Given the docks' openings and bookings, the slot that's chosen is free, inside an opening, at a dock that takes the load, and no earlier than the truck is ready. No dock could start sooner, and there's no slot only if nothing fits. Working out those inputs from the config, the clock and the store is only tested.
- A shipment's slot is never moved or dropped. Booking it again changes nothing, and gives the same slot. Writing that slot into the reply is only tested.
- A receipt is only ever owed for a file that's recorded, and that record never changes. Receiving a file records it only after it's saved durably, with as many bytes as its sender said.
- The blocks that are kept of an unfinished file are its session's own bytes, at their positions. A session that another has taken over from adds none, and a restart begins with the kept blocks in order. That these add up to the original file is only tested, and is checked on every file that has a digest.
- When receipts are sent, none is struck off unless the partner has answered the last one sent. That the right one is struck off is only tested.

Checked on every change, which isn't saved if it fails: no two trucks are at one dock at once.

The rest is only tested: the wire format, passwords and keeping partners apart, credit and turns, dock hours, and that receipts and replies survive dropped connections. The tests include sessions that race, a crash, power failure or bad disk at each write, and the built server with 8 MiB files. The protocol was written from memory of the RFC, and has only met the two clients in this project.
