# Dock notices
This server books unloading slots at a warehouse's docks. A supplier connects and sends a shipping notice, which says what a truck will bring and when. The server stores it, and answers with a receipt and with the earliest free slot that fits the load. The supplier can amend or cancel that booking later.

It speaks OFTP2, the file transfer protocol of RFC 5024, without encryption. An interrupted file resumes, and an answer that's still owed survives a dropped connection or a crash.

## Trying it
You need `stet` and Python 3. In the project's folder, build the server and start it with the demo's config:

    stet build
    tmp/main --listen 127.0.0.1:3305 --config demo/warehouse.json --data data

It makes the folder `data`, and prints `listening on 127.0.0.1:3305`. On a first run it also warns that it has no store and no backup. In a second terminal, in the same folder, play the supplier ACME and send [a notice](demo/notice.json):

    python3 demo/supplier.py 127.0.0.1:3305 O0013ACME ANVIL demo/notice.json

The supplier prints its receipt and its reply, which gives the truck Dock 1 from 07:10 to 07:44 UTC:

    receipt NOTICE.JSON
    reply {"file":"NOTICE.JSON","sha256":"b774c327fce4bf616c690fab376ea14e8e1ba76d4e194e7099ed5a455786818c","status":"booked","shipment":"ASN-1001","revision":1,"dock":"Dock 1","start":"2027-01-12T07:10:00.000Z","end":"2027-01-12T07:44:00.000Z"}

The demo's truck arrives on 12 January 2027. Once that has passed, you'll see other times, because a slot is never in the past.

If you run that command a second time, the file is refused as a duplicate, and nothing more is booked:

    refused NOTICE.JSON 313N027that file is already stored

Next, [an amendment](demo/amendment.json) moves the truck to 09:00 UTC, and [a cancellation](demo/cancellation.json) calls it off. Their replies have the statuses `booked` and `canceled`.

    python3 demo/supplier.py 127.0.0.1:3305 O0013ACME ANVIL demo/amendment.json
    python3 demo/supplier.py 127.0.0.1:3305 O0013ACME ANVIL demo/cancellation.json

Stop the server with Ctrl-C. To try the demo afresh, remove `data` before you start it again.

## For suppliers
The warehouse lists each supplier in its config as a *partner*, with a code and a password.

### Notices and replies
A notice is a JSON file of up to 8 MiB, sent in format U or T.

    {"shipment": "ASN-1001", "arrival": "2027-01-12T08:10:00+01:00", "pallets": 12,
     "items": [{"sku": "ANVIL-50KG", "quantity": 96}]}

It needs each of these fields exactly once, or it's answered with `invalid`. It may also have `revision` and `cancel` (see below). Any other field, of the notice or of an item, is kept but ignored.

| Field | Rule |
|-|-|
| `shipment` | The supplier's own number for the truckload: 1 to 64 ASCII characters, with no spaces |
| `arrival` | An RFC 3339 date and time, with its seconds and its offset or `Z`. One that's in the past counts as now when the slot is chosen |
| `pallets` | A whole number from 1 to 1,000 |
| `items` | A list, which may be empty. Each item needs a `sku` that isn't blank, and a `quantity` that's a whole number of at least 1, with no exponent. Items don't affect the slot |

OFTP2 has no checksum of its own, so give the file the description `sha256:HEX` in Start File. The word and the digits may be in any mix of upper and lower case. The file is then refused unless all that follows the colon is its digest, even after a restart. Any other description, such as `SHA-256:HEX`, is no digest. Without one, the server relies on a file's name and stamp never being reused for other contents.

**A file with no digest still resumes, so changing it between tries can store a splice.** If its name, stamp and size in blocks stay the same, the old start and the new end are stored as one file, which gets a receipt.

Each stored file gets a receipt (EERP), and a reply named `SLOT-n`, with its times in UTC:

    {"file": "NOTICE.JSON", "sha256": "b774…", "status": "booked", "shipment": "ASN-1001", "revision": 1,
     "dock": "Dock 1", "start": "2027-01-12T07:10:00.000Z", "end": "2027-01-12T07:44:00.000Z"}

| `status` | Meaning |
|-|-|
| `booked` | This is the shipment's slot, whether it's new, amended or kept |
| `conflict` | The shipment already has this slot, and the file would amend or cancel it without a higher revision. Nothing changed |
| `outdated` | The shipment has a higher revision than the file. Nothing changed |
| `not_amended` | The shipment keeps this slot, and `reason` says why |
| `canceled` | The shipment is canceled, and has no slot |
| `no_slot` | No dock can take that load between its arrival and `days_ahead`. Nothing was booked |
| `over_limit` | The partner is at its `max_bookings`, whether or not a slot would have fitted. Nothing was booked |
| `invalid` | The file isn't a notice or a cancellation, and `reason` says why |

Every reply but `invalid` gives the shipment's `revision`, and its dock and times if it has a slot, as they stood after that file. A reply is never rewritten, so **a shipment's reply with the highest `SLOT-n` is the one that counts.** One that was owed from before there were revisions has no `revision`.

### Amending and canceling
To amend a booking, send the whole notice again as a new file, with a higher `revision`. To cancel it, send `{"shipment": "ASN-1001", "revision": 3, "cancel": true}`.

| Field | Rule |
|-|-|
| `revision` | A whole number from 1 to 1,000,000, with no exponent. It's 1 by default |
| `cancel` | `true` or `false`, which is the default. A cancellation needs `shipment` and `revision`, and its other fields are ignored |

Null counts as left out, and any other value is `invalid`, as is giving a field twice. A shipment's revision is the highest in its valid stored files, even one that got no slot. A file with a lower one gets `outdated`.

The same revision is a resend, which never amends or cancels a booking, or ends a cancellation. If the shipment has no slot and isn't canceled, it's tried afresh. With a higher revision, or in a shipment's first file:
- A cancellation gets `canceled`, even for an unknown shipment. Any slot is freed at once, even if it has begun.
- A notice for a shipment with no slot ends any cancellation, and is handled like a new shipment.
- A notice with the arrival and pallets that the slot was booked for keeps it.
- Any other notice trades the slot for the earliest that fits, counting its own as free. That works at the partner's limit, and for a truck that has missed its slot, unless one of these applies. The first that does is the `reason` of a `not_amended`, and trying again takes a higher revision.

| `reason` | Meaning |
|-|-|
| `begun` | It's the slot's `start` or later, and only the pallets changed |
| `over_limit` | The slot is over, and the partner is at or above its `max_bookings` |
| `no_slot` | Nothing fits |

No other shipment moves into the freed time by itself.

### Suppliers that send no receipts
A reply stays owed after it's accepted, until the supplier's receipt for it arrives, so a supplier that sends no receipts is offered all its old replies in every session. To stop that, give it `max_offers`.

Each Start File for a reply is then one offer, whether the supplier accepts it, asks for a retry or refuses it at End File. The offer that brings the reply's count to `max_offers` or more is carried through as usual, and then the reply is retired. It's no longer owed, and the log says so:

    stopped offering SLOT-1 to O0013ACME after offer 2

**A supplier can learn its slot again by resending its latest notice as a new file.**

- An offer that's cut short, as by a dropped connection or a crash, counts but never retires its reply. The next one that's carried through does, if the count has reached the limit.
- Counts outlast restarts, and only rise while the partner has `max_offers`. Changing it doesn't itself retire a reply, reset a count or bring a reply back.
- Sessions that run at once may pass the limit between them. The server's own receipts have no limit.

## For the server's operator
### The warehouse's config
[demo/warehouse.json](demo/warehouse.json) has every field. It's read at startup.
- `code` is the warehouse's Odette code. Each partner has a `code`, the `password` that it sends, and `our_password`, which it's sent.
- A partner may have `max_bookings`, a whole number from 1 to 100,000. While it has that many slots that aren't over, at all docks together, it gets no more, though it can still amend or cancel those. A slot is over from the instant of its `end`. Without it there's no limit, and lowering it moves and drops nothing.
- A partner may have `max_offers`, a whole number from 1 to 100, which limits how often it's offered each reply ([see above](#suppliers-that-send-no-receipts)). Without it, or with null, there's no limit.
- Each dock has a `name`, `max_pallets` and weekly `hours` in `time_zone`. A shift whose `to` isn't later than its `from` ends the next day.
- A dock can't be renamed or removed while a truck is due at it: the server exits with 2. To close one, give it no `hours`.
- A slot lasts `minutes_per_truck`, plus `minutes_per_pallet` for each pallet. It has to end within `days_ahead` days (90 by default, 366 at most).

### Limits
**Sessions aren't encrypted,** so passwords and notices are readable on the network. Use a private one, or a VPN.

**Wrong passwords are limited** from every address, including private and local ones. An address gets 30, and then one every 2 seconds. Callers behind one proxy share an address, so one of them can keep a partner out by going on guessing its password.

**A partner may have four sessions at once.** A fifth gets End Session 08, "too many sessions", which doesn't count as a wrong password. A connection that vanishes without closing keeps its place until it has been silent for two minutes.

**Give the server at least 240 MiB,** as its memory limit (`STET_MEMORY`). A session may need 24 MiB, and sessions get half of the memory between them, so the server takes one session for each 48 MiB of that limit. 240 MiB leaves room for another partner beside one partner's four sessions. 512 MiB leaves room for six other sessions, and 192 MiB for each partner lets them all have four.

**Stored files have no quota,** and the store that records them is held in memory too. About 1,900 files fit in each MiB, so 120,000 at 64 MiB, if they're small and nothing has been collected for them. A file that books a slot takes more, and one whose reply has been collected takes less. After that, new files get End Session 08, "can't save", and restarting with more memory makes room. Every partner can still collect its receipts and replies, in a session in which it offers no new file first.

**Raise the limit when the log says `half of memory is used`,** because sessions may need the other half. Past that, several very large files that arrive together can get 08, or have their connections reset, and have to be resumed.

**A crash can lose a line of the log,** for a file that was just stored or for a reply that was just retired. It doesn't lose the booking, or a reply that's owed. So a truck can have a slot that the log doesn't show.

**A store that's an old copy, or was cut short after a crash, may go unnoticed,** and repeat slots and `SLOT-n` names. So copy `data` whole, after a clean stop.

**An older build may not start on newer data.** One from before revisions won't once a shipment has been revised or canceled. Nor will one from before `max_offers`, while a reply is owed.

### The data and the log
Each received file is kept as `data/notices/SHA256`. The rest of `data` is the store, which holds the bookings, revisions, unfinished files and what's still owed. Only one server can use it at a time. A second exits with 3, and a server whose port is taken exits with 1.

The log goes to standard error. Each stored file gets a line with its sender, its digest, its shipment's slot and revision, and any slot that it gave up.

    stored a file from O0013ACME: "AMENDMENT.JSON" with SHA-256 "…", shipment ASN-1001: booked at "Dock 1" from 2027-01-12T09:00:00.000Z to 2027-01-12T09:30:00.000Z, revision 2, gave up "Dock 1" from 2027-01-12T07:10:00.000Z to 2027-01-12T07:44:00.000Z

A refused sign-in gets one line in the log, within the allowance below, with the code that the caller gave and its IP address, and never a password. So an unknown code is left out if it has one of the config's passwords in it. The reason is `unknown code`, `wrong password`, `too many wrong passwords` or `too many sessions`.

    refused a sign-in as O0013ACME from 127.0.0.1: wrong password

All callers that haven't signed in share one allowance of 100 lines, which is refilled at one a second. It covers refused sign-ins, malformed commands and End Sessions. Each line gives the caller's IP address, and never the text of its End Session. If any were left out, the next one follows a count of them. Callers are answered, and wrong passwords are counted, either way.

    left out 1900 lines about callers that didn't sign in
    a caller ended its session with code 1 from 127.0.0.1

### If the store is lost
The store is `data/state.*`. If it's missing while `data/notices` holds any file, the server says so and exits with 4 before it listens, and changes nothing. To recover, put back `data/state.*`, or restore your latest copy of `data`. If you have neither, move `data` aside to start afresh. The server then knows none of the slots that it promised, and names its replies from `SLOT-1` again, so agree that with your suppliers first. The log has those slots.

If all of `data` is missing, as with a wrong path or a volume that isn't mounted, it looks like a first run. So after the first run, set `DATA_THERE=1` in the server's environment. With no store and no received files, it then exits with 2 instead of making a new store.

## What's left out
- The server refuses TLS, secure authentication, encrypted or signed files, signed receipts, and file compression. It declines an offer of buffer compression or special logic, and the session goes on.
- It doesn't take record formats F and V or versions of the protocol before 2.0, forward files to other sites, or call a supplier. It accepts negative receipts, but never sends one.
- It knows no holidays, has no view of the schedule apart from its log, and never clears out old notices.

## What's proved, and what's only tested
`stet prove --thorough` checks the proofs, and `stet test --thorough --scripts` runs the tests.

These limits apply to all the proofs:
- They take the store's library and the file system at their word.
- They start from commands that have been decoded, and end at the commands to be sent. Reading the config, the clock and a file's JSON is only tested.
- They cover each change to the stored data. That bookings, revisions, counts of offers and what's owed outlast a crash is only tested.
- They say what happens if a file is stored, and not that it will be. A server whose memory is full can refuse any file, even a cancellation.

These rules are proved, apart from the jobs that each one names as only tested:
- **Resuming.** A partner is told to resume from where the kept blocks end. If it sends the rest of the same file, exactly that file is saved. A file whose format, size in blocks or description has changed starts again, and a session that another has taken over from adds no blocks. Each step is proved, but a whole run of interruptions is only tested. Without a digest, the server trusts that it's the same file.
- **Receipts.** A file is only accepted, or owed a receipt, once it's saved durably, with the size and any digest that its sender gave. Its record never changes, and a receipt is only sent if it's owed. A file is only taken for a duplicate if one with its name and stamp is recorded. Their digests must match too, if the offer gave one or the bytes have arrived. Which code the partner then hears is only tested.
- **The limit on bookings.** A partner at or above its `max_bookings` can't add to its slots that aren't over, even from sessions that race. A new shipment gets `over_limit` then, and only then.
- **Slots.** Below that limit, a new shipment gets the earliest slot that fits, and `no_slot` only if none does. A slot fits if it's as long as the load needs, at an open, free dock that takes the load, no earlier than the arrival or the present, and within `days_ahead`. Working out when a dock is open, from its weekly hours and the time zone, is only tested, and so is which dock wins a tie.
- **No two trucks are at one dock at once.** Each new booking is also checked for this before it's saved. Docks are compared by name, and if a truck is due at a dock that has left the config, the check at startup finds it. That the server then won't start is only tested.
- **Unfinished files** are within their limit whenever blocks have been added. That the limit is a sixth of the memory, that it's applied at startup, and that only the oldest files go are only tested.
- **Revisions and resending.** A shipment keeps the highest revision in its valid files, and a file touches no other shipment. A file gets `outdated` if its revision is lower, and only then. It changes no booking or revision, and nor does a resend for a shipment that has a slot. That resend gets `booked` if it's a notice with the arrival and pallets that the slot was booked for, and `conflict` if not. A resend doesn't end a cancellation.
- **Amending and canceling.** A shipment has one slot at most, and only loses it to a higher revision from its own partner, which cancels it or books a new one in the same change. An amendment gets the earliest slot that fits, counting its own as free, or else keeps its booking and is told the first reason that applies. A cancellation with a higher revision frees the slot.
- **What's owed.** A file is recorded together with its receipt and its reply, and neither is ever rewritten. The reply gives the file's name and digest, and its shipment's revision and slot as they stood then. A receipt stays owed until its partner answers it. A reply stays owed until its partner sends a receipt for it or refuses it with no retry, or until it's retired. That all that's owed is offered in the end is only tested.
- **The limit on offers.** A reply is only retired if its partner has `max_offers`, and has answered an offer that brought the count to that or more. Each Start File adds one at most, and a count never falls while its reply is owed. Retiring a reply changes no booking, revision, stored file, receipt or other reply. A retired reply is never owed again, and its `SLOT-n` is never reused. It's only tested that every last offer retires its reply, and that no session is then offered it, even one that's partway through its offers.
- **Partners.** A session starts only for a caller that gave a partner's code and exactly its password, and only that caller is answered with `our_password`. A file is recorded under that partner's code, and the partner is offered only its own receipts and replies.
- **Sessions.** Each partner has four places for sessions. A session takes one after giving its password, and is refused a place only if all four are taken. That a place is held until its session ends, and is then freed, is only tested.
- **A lost store.** The store is only opened, which may make a new one, after the server has found one there or found no received file. Looking for them, and exiting with 4, are only tested.
- **Strangers in the log.** The server's own code logs nothing about a caller that hasn't signed in unless the allowance has granted it a line. The allowance's size and its refilling are only tested.

**These are also only tested:** the wire format, that a reply is sent byte for byte as it was recorded, credit and turns, that a good password or file is accepted, the limit on wrong passwords, the log's lines, what a full server says and that it makes room for a partner, that partners can collect when the memory is full, that the largest files fit in the memory that's advised, and that a refusal gives away no password and nothing of another partner's files. A slot does show that earlier times were taken, and code 03 or 04 shows whether a partner's code exists.

The tests include sessions that race, a crash, power failure or bad disk at each write, and the built server with 8 MiB files and with its memory full. [slow/full_store.py](slow/full_store.py) takes minutes, so it's run by hand. The protocol was written from memory of the RFC, and has only met the two clients in this project.
