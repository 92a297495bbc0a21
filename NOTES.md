# Notes

## Open questions
None.

## Rules that must always hold
1. A file that I resume is stored exactly as I sent it.
2. I get a receipt only once my file is safely stored whole.
3. While I'm at or above my limit, nothing that I send adds to the number of my slots that aren't over, even from sessions that race. A slot that my truck is given is the earliest free one that fits its arrival and its load, counting its own old slot as free.
4. No two trucks are booked at one dock at the same time.
5. Resending a notice never books another slot, and never moves the one that I have.
6. A receipt or a reply that I'm owed survives a dropped connection or a crash.
7. Nobody else can send a notice in my name, or collect what I'm owed.
8. No partner has more than four sessions at once, and one that has ended never counts against me.
9. A file that doesn't match the digest that I gave never gets a receipt.
10. A late, repeated or racing file never undoes a higher revision, even after a crash.
11. My shipment never has two slots, and only loses its slot when I cancel it or get a new one in the same step.
12. A retired reply is never offered again, even after a restart.
13. No reply of mine is retired before I've had all my offers of it, or if I have no `max_offers`.
14. Retiring a reply changes no booking, revision or stored file, and its `SLOT-n` is never used again.
15. The server never makes a new store beside files that it has received.
16. Callers that haven't signed in never get more lines in the log than their allowance.
17. I can collect what I'm owed even when other partners have filled the server's memory with files.

## Other rules that a user would notice
- A file is known by its sender, name, date and time. Offering a stored one again is refused as a duplicate (13), and whatever is owed for it is still sent. If its digest or its bytes show that it's a different file, the code is 99. An offer with no digest is taken for the same file.
- A shipment is known by its sender and its number, which is case-sensitive and has 1 to 64 ASCII characters with no spaces.
- A slot starts on a whole minute, and never in the past. Of the docks that tie, the first in the config wins. It may span shifts that meet, but never a break.
- A shipment's revision is the highest in its valid stored files, even one that got no slot. One from before there were revisions is at 1. A lower revision changes nothing, and gets `outdated`.
- The same revision is a resend, which changes nothing if the shipment has a slot or is canceled. A shipment whose status was `no_slot` or `over_limit` is tried afresh.
- A higher revision cancels, books, keeps or amends. An amendment keeps the old slot, with `not_amended`, if that has begun and only the pallets changed, if it's over and the partner is at its limit, or if nothing fits.
- What an amendment changes is judged against the arrival and pallets that the slot was booked for, and not against a later notice that was refused. Arrivals are compared as instants, whatever their offsets.
- Each reply but `invalid` gives the shipment's revision and any slot, as they stand after that file. Its line in the log also gives any slot that was given up. An amendment that gets the very same dock and times gives none up.
- Changing the config moves no booking. Bookings know a dock by its name, so the server won't start if a slot that isn't over is at a dock that the config doesn't have.
- The store is missing if `state.0` and `state.1` are both gone or empty. Any file in `data/notices` or below it then means exit code 4, even a half-written one, and even with `DATA_THERE=1`.
- When the clocks change, a shift starts or ends as soon as they first show its time or a later one.
- A restart is from the last whole 1 KiB block that both sides have, however large the position that's asked for. It's from the start if the file's format, size in blocks or description has changed, even in a letter's case, or if its last try was refused at its end.
- The server keeps each partner's 8 latest unfinished files, and of all partners' together, the latest that fit in a sixth of its memory limit. An older one starts again.
- A session's place is free as soon as the server reads that it has ended. If it's saving something for that session, it reads on afterward.
- Each of a partner's sessions may be offered the same receipt or reply. A receipt is also repeated if its answer was lost.
- The server asks for the turn after each file that it stores, and always hands that turn back. A partner that says that it only sends gets its receipts, and its replies wait for a session in which it receives.
- A reply is no longer owed once the partner sends a receipt for it, positive or negative, or refuses its start with no retry, or once it's retired. An interrupted reply is sent again from its start.
- While a partner has `max_offers`, each Start File for a reply adds one to that reply's count. The count is saved just after the Start File is sent, so a crash or a failed save between the two gives the partner an extra offer.
- An offer that brings the count to `max_offers` or more retires its reply as soon as the partner accepts it, asks for a retry or refuses it at End File. So the log has its `stopped offering` line even if a receipt follows in that session.
- That line gives the reply's count as it's retired, which includes offers that other sessions are still carrying through.
- An offer that's cut short counts and never retires its reply, even if later replies wait behind it.
- A reply that an older build stored, and that has no count yet, gets the memory for one from a small reserve. If some 80,000 such replies have used that up at 64 MiB, the offer of another ends with 08 until there's room again.
- Buffers are agreed at 16,384 bytes at most, and credit at 64. End File's count of records is ignored.
- An address may give 30 wrong passwords, and then one every 2 seconds. Until it has a try again, even the right password gets code 08. A private or local address has that allowance for each partner's code, and a public one for all of them together. A restart forgets the count.
- A code that isn't printable ASCII, such as one with a line feed, ends the session with 06 like any malformed command, and its line in the log doesn't give that code. A code that's logged is in quotes unless it's a plain word.
- A caller that ends with code 00 before signing in, hangs up or stays silent gets no line, and uses none of the allowance. A partner's fifth session does use it. The `left out` line says `lines` even for one. A restart refills the allowance, and forgets how many were left out.
- The server library's notes about the server itself are outside the allowance, and name no caller. It says that it's full at most once a minute, and that it has been called by HTTP or TLS once in a run.
- A session ends with code 09 after two minutes of silence, and with 08 if the server is full or can't save. The server allows 24 MiB of its memory limit for each session, so 512 MB holds about ten. When it's full, a new caller takes the place of one that hasn't signed in.
