# Notes

## Open questions
- **When is a reply no longer owed?** The spec says that the end-to-end receipt confirms final delivery, so a reply is offered once in every session until the supplier's receipt for it arrives, even if the supplier accepted it at the end of the file. Many OFTP2 servers stop at that acceptance. A supplier that never sends receipts gets its replies again.
- **May a supplier amend a notice?** The spec only says that resending never books another slot. So a shipment keeps its first slot, and a notice that changes its arrival or pallets is answered with `conflict`.

## Rules that must always hold
1. A file that I resume is stored exactly as I sent it.
2. I get a receipt only once my file is safely stored whole.
3. My truck gets the earliest free slot that fits its arrival and its load.
4. No two trucks are booked at one dock at the same time.
5. Resending a notice never books another slot, and never moves the one that I have.
6. A receipt or a reply that I'm owed survives a dropped connection or a crash.
7. Nobody else can send a notice in my name, or collect what I'm owed.
