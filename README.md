# Dock notices
An OFTP2 server (RFC 5024) for a warehouse. Suppliers connect and send shipping notices. For each one they get a receipt, and a reply with the earliest free dock slot. Sessions aren't encrypted, so passwords and notices are readable on the network: use a private one, or a VPN.

Wrong passwords are limited from every address, private and local ones too: 30, and then one every 2 seconds. Callers behind one proxy share an address, so one of them can keep a partner out by going on guessing its password.

A partner may have four sessions at once. A fifth gets End Session 08, "too many sessions", which doesn't count as a wrong password. A connection that vanishes without closing keeps its place until it has been silent for two minutes.

The server takes one session for each 48 MiB of its memory limit (`STET_MEMORY`). So **give it at least 240 MiB** to leave room for another partner beside one partner's four. 512 MiB leaves room for six other sessions, and 192 MiB for each partner lets them all have four.

## Running it
    stet build
    tmp/main --listen 127.0.0.1:3305 --config demo/warehouse.json --data data

In another terminal, play a supplier:

    python3 demo/supplier.py 127.0.0.1:3305 O0013ACME ANVIL demo/notice.json

Each received file is kept as `data/notices/SHA256`, and the log has a line with its sender, its digest, its shipment's slot and revision, and any slot that it gave up. The rest of `data` holds the bookings, revisions, unfinished files and what's still owed. Once a shipment has been revised or canceled, a build from before revisions won't start on it. Nor will one from before `max_offers`, while a reply that's owed has a count of offers.

    stored a file from O0013ACME: AMENDMENT.JSON with SHA-256 "…", shipment ASN-1001: booked at "Dock 1" from 2027-01-12T09:00:00.000Z to 2027-01-12T09:30:00.000Z, revision 2, gave up "Dock 1" from 2027-01-12T07:10:00.000Z to 2027-01-12T07:44:00.000Z

A refused sign-in gets one line in the log, with the code that the caller gave and its IP address, and never a password. So an unknown code is left out if it has one of the config's passwords in it. The reason is `unknown code`, `wrong password`, `too many wrong passwords` or `too many sessions`.

    refused a sign-in as O0013ACME from 127.0.0.1: wrong password

## The warehouse's config
[demo/warehouse.json](demo/warehouse.json) has every field. It's read at startup.
- `code` is the warehouse's Odette code. Each partner has a `code`, the `password` that it sends, and `our_password`, which it's sent.
- A partner may have `max_bookings`, a whole number from 1 to 100,000. While it has that many slots that aren't over, at all docks together, it gets no more, though it can still amend or cancel those. A slot is over from the instant of its `end`. Without it there's no limit, and lowering it moves and drops nothing.
- A partner may have `max_offers`, a whole number from 1 to 100, which limits how often it's offered each reply ([see below](#suppliers-that-send-no-receipts)). Without it, or with null, there's no limit.
- Each dock has a `name`, `max_pallets` and weekly `hours` in `time_zone`. A shift whose `to` isn't later than its `from` ends the next day.
- A dock can't be renamed or removed while a truck is due at it: the server exits with 2. To close one, give it no `hours`.
- A slot lasts `minutes_per_truck`, plus `minutes_per_pallet` for each pallet. It has to end within `days_ahead` days (90 by default, 366 at most).

## Notices and replies
A notice is a JSON file of up to 8 MiB, sent in format U or T.

    {"shipment": "ASN-1001", "arrival": "2027-01-12T08:10:00+01:00", "pallets": 12,
     "items": [{"sku": "ANVIL-50KG", "quantity": 96}]}

It needs each of these fields exactly once, or it's answered with `invalid`. It may also have `revision` and `cancel` (see below). Any other field, of the notice or of an item, is kept but ignored.

| Field | Rule |
|-|-|
| `shipment` | The supplier's own number for the truckload: 1 to 64 ASCII characters, with no spaces |
| `arrival` | An RFC 3339 date and time, with its seconds and its offset or `Z`. One that's in the past counts as now when the slot is chosen |
| `pallets` | A whole number from 1 to 1,000 |
| `items` | A list, which may be empty. Each item needs a `sku` that isn't blank, and a `quantity` that's a whole number of at least 1, with no exponent. Items don't affect the slot |

OFTP2 has no checksum of its own, so give the file the description `sha256:HEX` in Start File. The word and the digits may be in any mix of upper and lower case. The file is then refused unless all that follows the colon is its digest, even after a restart. Any other description, such as `SHA-256:HEX`, is no digest. Without one, the server relies on a file's name and stamp never being reused for other contents.

**A file with no digest still resumes, so changing it between tries can store a splice.** If its name, stamp and size in blocks stay the same, the old start and the new end are stored as one file, which gets a receipt.

Each stored file gets a receipt (EERP), and a reply named `SLOT-n`, with its times in UTC:

    {"file": "NOTICE.JSON", "sha256": "b774…", "status": "booked", "shipment": "ASN-1001", "revision": 1,
     "dock": "Dock 1", "start": "2027-01-12T07:10:00.000Z", "end": "2027-01-12T07:44:00.000Z"}

| `status` | Meaning |
|-|-|
| `booked` | This is the shipment's slot, whether it's new, amended or kept |
| `conflict` | The shipment already has this slot, and the file would amend or cancel it without a higher revision. Nothing changed |
| `outdated` | The shipment has a higher revision than the file. Nothing changed |
| `not_amended` | The shipment keeps this slot, and `reason` says why |
| `canceled` | The shipment is canceled, and has no slot |
| `no_slot` | No dock can take that load between its arrival and `days_ahead`. Nothing was booked |
| `over_limit` | The partner is at its `max_bookings`, whether or not a slot would have fitted. Nothing was booked |
| `invalid` | The file isn't a notice or a cancellation, and `reason` says why |

Every reply but `invalid` gives the shipment's `revision`, and its dock and times if it has a slot, as they stood after that file. A reply is never rewritten, so **a shipment's reply with the highest `SLOT-n` is the one that counts.** One that was owed from before there were revisions has no `revision`.

## Suppliers that send no receipts
A reply stays owed after it's accepted, until the supplier's receipt for it arrives, so a supplier that sends no receipts is offered all its old replies in every session. To stop that, give it `max_offers`.

Each Start File for a reply is then one offer, whether the supplier accepts it, asks for a retry or refuses it at End File. The offer that brings the reply's count to `max_offers` or more is carried through as usual, and then the reply is retired. It's no longer owed, and the log says so:

    stopped offering SLOT-1 to O0013ACME after offer 2

**A supplier can learn its slot again by resending its latest notice as a new file.**

- An offer that's cut short, as by a dropped connection or a crash, counts but never retires its reply. The next one that's carried through does, if the count has reached the limit.
- Counts outlast restarts, and only rise while the partner has `max_offers`. Changing it doesn't itself retire a reply, reset a count or bring a reply back.
- Sessions that run at once may pass the limit between them. The server's own receipts have no limit.

## Amending and canceling
To amend a booking, send the whole notice again as a new file, with a higher `revision`. To cancel it, send `{"shipment": "ASN-1001", "revision": 3, "cancel": true}`. After the demo's notice, [the first of these](demo/amendment.json) moves its truck to 09:00 UTC, and [the second](demo/cancellation.json) calls it off:

    python3 demo/supplier.py 127.0.0.1:3305 O0013ACME ANVIL demo/amendment.json
    python3 demo/supplier.py 127.0.0.1:3305 O0013ACME ANVIL demo/cancellation.json

| Field | Rule |
|-|-|
| `revision` | A whole number from 1 to 1,000,000, with no exponent. It's 1 by default |
| `cancel` | `true` or `false`, which is the default. A cancellation needs `shipment` and `revision`, and its other fields are ignored |

Null counts as left out, and any other value is `invalid`, as is giving a field twice. A shipment's revision is the highest in its valid stored files, even one that got no slot. A file with a lower one gets `outdated`.

The same revision is a resend, which never amends or cancels a booking, or ends a cancellation. If the shipment has no slot and isn't canceled, it's tried afresh. With a higher revision, or in a shipment's first file:
- A cancellation gets `canceled`, even for an unknown shipment. Any slot is freed at once, even if it has begun.
- A notice for a shipment with no slot ends any cancellation, and is handled like a new shipment.
- A notice with the arrival and pallets that the slot was booked for keeps it.
- Any other notice trades the slot for the earliest that fits, counting its own as free. That works at the partner's limit, and for a truck that has missed its slot, unless one of these applies. The first that does is the `reason` of a `not_amended`, and trying again takes a higher revision.

| `reason` | Meaning |
|-|-|
| `begun` | It's the slot's `start` or later, and only the pallets changed |
| `over_limit` | The slot is over, and the partner is at or above its `max_bookings` |
| `no_slot` | Nothing fits |

No other shipment moves into the freed time by itself.

## What's left out
- TLS, secure authentication, encrypted or signed files, signed receipts, and file compression. These are refused. An offer of buffer compression or special logic is declined, and the session goes on.
- Record formats F and V, revisions before 2.0, forwarding to other sites, and calling a supplier. The server accepts negative receipts, but never sends one.
- Holidays, a view of the schedule, and clearing out old notices. Stored files have no quota.

## What's proved, and what isn't
The proofs take the store's library and the file system at their word. They start from commands that have been decoded, and end at the commands to be sent.

**Proved**
- **Resuming.** The partner is told the position where the kept blocks end. What's saved is those blocks and then the bytes of each data buffer that follows, so if the blocks are from a file and the partner sends that file from there, exactly that file is saved. A session keeps only the start of those same bytes, and blocks that are all from one file give back only that file's start. A session that another has taken over from keeps nothing, and a file whose format, size in blocks or description has changed starts again. That's proved of each step from any stored data; a whole run of interruptions is only tested. That the sender's file hasn't changed meanwhile is checked on each file that has a digest, and otherwise taken on trust.
- **Receipts.** A file is recorded and accepted only after it's saved durably under its digest, with as many bytes as its sender said, and only if it matches any digest that its sender gave. That record never changes. A receipt is only owed for a recorded file, and only sent if it's owed. The store only calls a file a duplicate if one with its name and stamp is recorded, with the same digest if the offer gave one or the bytes have arrived. Which code the partner then hears is only tested.
- **The limit on bookings.** A partner that has its `max_bookings` of slots that aren't over, or more, can't add to them: each shipment that has such a slot after a file had one before it. A new shipment is answered with `over_limit` then, and only then. They're counted in the same change that books, so sessions that race can't pass the limit. Reading it from the config is only tested.
- **Slots.** Below that limit, a new shipment gets a slot that's as long as its load needs, at a dock that takes the load, within one of that dock's openings, clear of every stored booking, no earlier than its arrival or the present, and within `days_ahead`. No dock could start sooner, and it gets `no_slot` only if nothing fits. Turning weekly hours and a time zone into those openings is only tested, and so are reading the clock and the notice's JSON, and which dock wins a tie.
- **No two trucks are at one dock at once.** That's true of a new server, and every change keeps it true. It's also checked on each new booking, which isn't saved if it fails. Docks are compared by name. The check for a truck that's due at a dock that isn't in the config misses none; that the server then won't start is only tested.
- **Unfinished files** are within their limit whenever blocks have been added. That the limit is a sixth of the memory, that it's applied at startup, and that only the oldest files go are only tested.
- **Revisions and resending.** Each valid file leaves its shipment at the higher of their two revisions, and touches no other shipment. Just a lower revision gets `outdated`, and it changes no booking or revision. Nor does a resend for a shipment that has a slot: it's answered with `booked` if it's a notice with the same arrival and pallets, and `conflict` if not. A resend doesn't end a cancellation. Reading the two fields is only tested, and so is that a revision outlasts a crash.
- **Amending and canceling.** A shipment has one slot at most, and only loses it to a higher revision from its own partner, which cancels it or books a new one in the same change. An amendment gets the earliest slot by the rules above, counting its own as free, or else keeps its booking and is told the first reason that applies. A cancellation with a higher revision always frees the slot.
- **What's owed.** A file is recorded in one change with its receipt and its reply. The reply's JSON has the file's name and digest, and the revision, dock and times that are recorded for its shipment. Neither is ever rewritten. A receipt is struck off only when its partner has answered that receipt. A reply is struck off only by its partner's receipt for that reply, by its refusing that reply with no retry, or by being retired. That they're all offered in the end, also after a dropped connection or a crash, is only tested.
- **The limit on offers.** A reply is only retired if its partner has `max_offers`, an offer has brought its count to that or more, and that offer has been carried through. A count only rises by one, after a Start File for that reply has been sent, and never falls while the reply is owed. Retiring a reply changes no booking, revision, stored file, receipt or other reply. Only a reply that's owed is offered, and one is only written under a new file's number, so a retired one can't come back. That every last offer does retire its reply, and that counts and retirements outlast a crash, are only tested, and so is reading the setting.
- **Partners.** A session starts only for a caller that gave a partner's code and exactly its password, and only that caller is answered with `our_password`. A file is recorded under that partner's code, and the partner is offered only its own receipts and replies.
- **Sessions.** Each session takes one of its partner's places, and only after giving its password. No partner holds more than four, and one is only refused a place if it holds four itself. That a place is held until its session ends, and is then freed, is only tested.

**Only tested,** besides what's named above: the wire format, splitting a reply into buffers, credit and turns, that a good password or file is accepted, the limit on wrong passwords, the log's lines, what a full server says and that it makes room for a partner, and that a refusal gives away no password and nothing of another partner's files. A slot does show that earlier times were taken, and code 03 or 04 shows whether a partner's code exists.

The tests include sessions that race, a crash, power failure or bad disk at each write, and the built server with 8 MiB files. The protocol was written from memory of the RFC, and has only met the two clients in this project.
