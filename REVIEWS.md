# Reviews

## 2027-01-06, at 12ec38a
A second review of the same code, which looked where the one below didn't. One minor bug, a panic that loses no data. That review's findings are still open.

### What was tried
All of it ran against the built server, and was right except as listed below.
- **The wire:** 40,000 drawn sessions, four at a time, with commands that were changed, cut short, repeated or out of turn, and receipts for odd `SLOT-n` names.
- **The real clock:** amendments, `max_bookings` and renaming a dock, on either side of a slot's start or end.
- **Zones:** 960 bookings around both of 2027's clock changes in ten zones, against a minute-by-minute model. Four in Havana differed by an hour. The server has it at UTC-4 this winter (tz data 2026f), and the model at UTC-5 (2025b). I took that for newer data, but couldn't check it.
- **Size:** 19,500 bookings at ten docks in one session, the last at about 20 ms each. A lone 8 MiB notice at 32M to 240M. Notices with 830,000 fields, 4 million levels, or a number of 8 million digits.
- **Storage:** 16 sessions storing the same bytes at once, writes that fail and then work, and `data` or its store replaced while in use. Through 37 kills, each of 636 files of up to 8 MB was stored exactly, and got one slot.
- **Text:** escaped field names, leap seconds, fractions of a second, and attempts to forge a line in the log.

Not tried: a real OFTP2 product, or a disk that's really full.

### Bugs
1. **A very large restart position in Start File panics the session.**
   - Input: sign in as a partner, with restarts agreed. Offer an otherwise valid file whose restart position, a field of 17 digits, is `99999999999999999`. The least that does it is `72057594037927937`.
   - Right answer: accept it from the last whole block that both sides have (NOTES.md), which is 0 for a new file, as it does for `72057594037927936`. Failing that, refuse the file, or end the session with 06 like any malformed command.
   - What it did: each time, it reset the connection with no End Session. The log had `task stopped: Where at src/receiving.stet:131 (not a valid Size)` and a stack trace.
   - It takes faulty software, or software that fills the field with nines to mean "as late as you can". Other sessions went on, the partner's place was freed, and the file's kept blocks still resumed.

### Gaps, for the owner to decide
Each was seen. The first two come from the server library, and add to gaps 6 and 2 below.
1. **Should a stranger be able to flood the log?** It's the warehouse's only view of the schedule. With no password, send End Session 01 with 999 control characters, in place of Start Session. Each call logs 4 KB with no address, and one caller wrote 186 MB in 8 seconds. With the log piped to a reader that took 1 MB a second, just 1 of the 145 bookings made meanwhile had its line, and the log said only how many lines it had lost. With no stranger, none was lost.
2. **Should the server start with no store, when `data/notices` has files?** Book a truck, stop the server, and remove `data/state.*`. It starts with the same warning as on a first run, and gives that slot to another partner. The warning advises `DATA_THERE=1`, which README.md doesn't mention.
3. **Should a file that's sent in one go push out an unfinished one?** A partner with 8 interrupted files sent one small notice whole. The oldest of the 8 then started again from 0, and was accepted.

## 2027-01-06, at eac74d3
One minor bug, which loses no data. None in `max_offers`.

### What was tried
All of it ran against the built server, and was right except as listed below.
- **Offers:** 1,800 drawn sessions against a separate model, with each kind of answer, dropped connections, restarts and changes of limit. Four sessions racing, also through 40 kills: each of 2,015 replies had all its offers. Fifteen values and spellings of the setting.
- **Slots:** 1,500 drawn bookings, amendments and cancellations against a minute-by-minute model, with overlapping and overnight shifts across March's clock change.
- **Resuming:** files interrupted four times by hang-ups, kills and clean stops, at the smallest and largest buffers and credit.
- **Notices:** some 50 odd ones, with years 0 and 9999, repeated and nested fields, and a BOM. Eight shapes of 8 MiB file, in every session of a full server at once.
- **The rest:** another partner's replies, wrong passwords, two minutes of silence, a second server on the same data, and a store that's full or cut short. If `data/notices` is moved away while it runs, or links out of `data`, a file gets 08 and the log says why.

Not tried: a real OFTP2 product, or waiting for a slot to begin or end.

### Bugs
1. **A full server resets a session that sends a valid notice of nearly 8 MiB.**
   - Input: `STET_MEMORY=240M`, and an empty store. Five partners each send a notice whose `items` are 335,000 copies of `{"sku":"a","quantity":1}`, and all send End File at the same moment. Or do that with ten sessions at 512M.
   - Right answer: each is stored and answered, since the files are within README.md's limit and the memory is what it advises. Failing that, NOTES.md says that the session ends with 08.
   - What it did: one connection was reset with no End Session, and the log had `task stopped: Memory` and a stack trace, in 12 runs of 12. That file resumed and was booked when it was sent again.
   - It didn't happen with 235,000 of the demo's longer item, or with demo suppliers that were only started together.

### Gaps, for the owner to decide
README.md or NOTES.md names each of these, or the assumption behind it. Each was seen.
1. **Should stored files have a quota, or be cleared out?** One partner can stop everyone's bookings. At `STET_MEMORY=64M`, it took 132,000 one-byte files, sent in three minutes without collecting the replies. Then nearly all of another partner's files got 08, "can't save", even a cancellation. A partner with `max_offers` got 08 as it collected a reply that it was already owed, while one without could still collect. Restarts made less room each time.
2. **Should the server start on a store that was cut short after a crash?** Book ten trucks, kill the server, and cut `data/state.1` to half of its written bytes, as a partial copy might. The server starts, and only logs that it removed some incomplete bytes. It then gives another partner a slot that it had already promised, and uses a `SLOT-n` again. After a clean stop, the same cut makes it exit with 4. Kills alone lost nothing from the store.
3. **Should a file with no digest resume?** A notice for 12 pallets was interrupted, changed to 30, and resumed under the same name and stamp. It got a receipt, and a slot for 12. Another shipment's notice under that name and stamp then heard "already stored" (13), so it was never booked.
4. **Should a last offer that's cut short retire its reply?** This is NOTES.md's open question, and it also holds up every later reply. With `max_offers` 2, a supplier sent a notice in each of six sessions, and ended each at `SLOT-1`'s End File. It was offered `SLOT-1` six times, and none of the other five until it answered that one.
5. **Should one caller be able to lock out a partner at the same address?** After 31 wrong passwords, the right one got 08. Other partners still got in.
6. **Does the warehouse need a view of the schedule?** The log is its only one, and a crash can lose a line. After the 40 kills, 4 of 2,015 stored notices had no line, and nor did 6 retirements. So a truck can have a slot that the warehouse can't see.

### What's called proved
README.md said that it's proved that a retired reply can't come back. It's proved that the store never owes it again, but not that a session reads the latest store. In a scratch copy, `take_turn` read the store once before its loop, which would let it offer a reply that another session had retired. The claims of `take_turn` and `converse` still proved, and a plain `stet test` passed all 147 tests. The committed code does read it before each offer. README.md now names that gap.
