#!/usr/bin/env python3
"""Fills the built server with one-byte files, which takes about five minutes. In an empty folder:

    PROGRAM=PROJECT/tmp/main PORT=3305 PROJECT/slow/full_store.py
"""
import sys
from pathlib import Path

sys.dont_write_bytecode = True
sys.path.insert(0, str(Path(__file__).resolve().parent.parent / "test"))
from harness import Server, collect_twice, count_replies, fill_with_files, run, send_and_leave, visit

# The longer a code, the more memory each of its counts takes.
HOG = "O0013".ljust(25, "X")


def check_counts_of_the_partner_that_filled_the_store():
    with Server(max_offers={HOG: 100, "O0013BOLT": 2}, memory="64M"):
        send_and_leave("O0013BOLT")
        stored = fill_with_files(HOG)
        print(f"{stored} files fitted")
        assert stored > 110_000, stored  # README.md gives a rough number.

        # The room that its receipts leave is filled too, before each of its replies is counted.
        for prefix in "GHI":
            visit(HOG, takes_replies=False)
            stored += fill_with_files(HOG, prefix)
        assert count_replies(visit(HOG)) == stored
        collect_twice("O0013BOLT")


run(check_counts_of_the_partner_that_filled_the_store)
