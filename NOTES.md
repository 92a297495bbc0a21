# Notes

## Open questions
None.

## Rules that must always hold
1. A file that I resume is stored exactly as I sent it.
2. I get a receipt only once my file is safely stored whole, and never if it doesn't match the digest that I gave.
3. A slot that my truck is given is the earliest free one that fits its arrival and its load, counting its own old slot as free.
4. No two trucks are booked at one dock at the same time.
5. While I'm at or above my `max_bookings`, nothing that I send adds to the number of my slots that aren't over, even from sessions that race.
6. My shipment never has two slots. It only loses its slot to a higher revision of mine, which cancels it or books a new one in the same step. So resending a notice never books another slot or moves the one that I have.
7. A late, repeated or racing file never undoes a higher revision, even after a crash.
8. A receipt or a reply that I'm owed survives a dropped connection or a crash, and I can collect it even when other partners have filled the server's memory with files.
9. No reply of mine is retired before I've had all my offers of it, or if I have no `max_offers`.
10. A retired reply is never offered again, even after a restart, and its `SLOT-n` is never used again. Retiring it changes no booking, revision or stored file.
11. Nobody else can send a notice in my name, or collect what I'm owed.
12. No partner has more than four sessions at once, and one that has ended never counts against me.
13. Callers that haven't signed in never get more lines in the log than their allowance.
14. The server never makes a new store beside files that it has received.

## Other rules that a user would notice
These are the ones that neither SPEC.md nor README.md gives.

### Sessions
- Buffers are agreed at 16,384 bytes at most, and credit at 64.
- Until an address has a try at a password again, even the right one gets code 08. A private or local address has its tries for each partner's code, and a public one for all of them together. A restart forgets the count.
- A session's place is free as soon as the server reads that it has ended. If it's saving something for that session, it reads on afterward.
- A silent session ends with code 09, and a caller gets 08 if the server is full. But a new caller then takes the place of one that hasn't signed in.
- The server asks for the turn after each file that it stores, and always hands that turn back. A partner that says that it only sends gets its receipts, and its replies wait for a session in which it receives.

### Files
- A file is known by its sender, name, date and time. Offering a stored one again is refused as a duplicate (13), and whatever is owed for it is still sent. If its digest or its bytes show that it's a different file, the code is 99. An offer with no digest is taken for the same file.
- A restart is from the last whole 1 KiB block that both sides have, however large the position that's asked for. A description that differs in just a letter's case has changed, so its file starts again. So does a file whose last try was refused at its end.
- The server keeps each partner's 8 latest unfinished files, counting any that's being sent, and of all partners' together, the latest that fit in a sixth of its memory limit. An older one starts again.
- End File's count of records is ignored.

### Slots
- A shipment is known by its sender and its number, which is case-sensitive. One from before there were revisions is at revision 1.
- A slot starts on a whole minute. Of the docks that tie, the first in the config wins. It may span shifts that meet, but never a break.
- When the clocks change, a shift starts or ends as soon as they first show its time or a later one.
- An amendment is compared with the notice that its slot was booked for, and not with a later one that was refused. Arrivals are compared as instants, whatever their offsets.
- Changing the config moves no booking.

### What's owed
- Each of a partner's sessions may be offered the same receipt or reply. A receipt is also repeated if its answer was lost.
- A negative receipt ends a reply just as a positive one does. An interrupted reply is sent again from its start, before any later one, however often it has been cut short.
- An offer is counted just after its Start File is sent, so a crash or a failed save between the two gives the partner an extra offer.
- A reply that an older build stored, and that has no count yet, gets the memory for one from a small reserve. If some 80,000 such replies have used that up at 64 MiB, the offer of another ends with 08 until there's room again.

### The log
- An amendment that gets the very same dock and times gives up no slot in its line.
- A `stopped offering` line is written as soon as the last offer is answered, even if a receipt follows in that session. Its count includes offers that other sessions are still carrying through.
- A code that isn't printable ASCII, such as one with a line feed, ends the session with 06 like any malformed command, and its line doesn't give that code. A code that's logged is in quotes unless it's a plain word.
- A caller that ends with code 00 before signing in, hangs up or stays silent gets no line, and uses none of the allowance. The `left out` line says `lines` even for one. A restart refills the allowance, and forgets how many were left out.
- The server library's notes about the server itself are outside the allowance, and name no caller. It says that it's full at most once a minute, and that it has been called by HTTP or TLS once in a run.

### Starting
- The store is missing if `state.0` and `state.1` are both gone or empty. Any file in `data/notices` or below it then means exit code 4, even a half-written one, and even with `DATA_THERE=1`. An empty folder there doesn't count.
