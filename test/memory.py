#!/usr/bin/env python3
"""Runs the built server with its memory limit in reach, which a scene can't show."""
import hashlib
import itertools
import sys
import threading
from concurrent.futures import ThreadPoolExecutor
from datetime import timedelta
from pathlib import Path

sys.dont_write_bytecode = True
from harness import (
    ARRIVAL, MAX_SIZE, PROJECT, STAMP, Server, collect_twice, connect, fill_with_files, finish, leave, notice,
    reply_to, run, send_and_leave, visit,
)

ITEM = '{"sku":"a","quantity":1}'


def fill_with_descriptions(codes):
    """Takes most of the memory in seconds. Each of an unfinished file's 999 bad bytes is kept as three."""
    for code, number in itertools.product(codes, range(8)):
        session = connect(code)
        head = f"H{f'F{number}':29}{STAMP}{'':8}{session.warehouse}{code:25}U{'0' * 48}000000N999"
        session.send(head.encode() + b"\xff" * 999)
        if session.expect(b"2F")[:1] == b"F":
            return session.close()
        leave(session)
    raise AssertionError("the server never filled up")


def check_collecting_from_a_full_store():
    fillers = [f"S{number}" for number in range(3000)]
    old_data = PROJECT / "src/golden/before_revisions"
    with Server(["COG", *fillers], max_offers={"ACME": 2, "O0013BOLT": 2}, memory="64M", old_data=old_data):
        send_and_leave("O0013BOLT")
        send_and_leave("COG")
        fill_with_descriptions(fillers)
        fill_with_files(fillers[-1])
        collect_twice("ACME")  # An older build stored its reply.
        collect_twice("O0013BOLT")
        assert [visit("COG") for _ in range(3)] == [["N1", "SLOT-1"], ["SLOT-1"], ["SLOT-1"]]


def end_together(memory, contents):
    """Sends each file as a partner of its own, and ends them all at once. Returns their replies."""
    barrier = threading.Barrier(len(contents), timeout=60)

    def send(number):
        session, content = connect(f"S{number}"), contents[number]
        session.start_file("LARGE", STAMP, content)
        session.send_data(content)
        barrier.wait()
        session.end_file(len(content))
        reply = reply_to(session, "LARGE")
        finish(session)
        assert Path("data/notices", hashlib.sha256(content).hexdigest()).read_bytes() == content
        return reply

    with Server([f"S{number}" for number in range(len(contents))], memory=memory):
        with ThreadPoolExecutor(len(contents)) as pool:
            return list(pool.map(send, range(len(contents))))


def expect_slots_in_a_row(replies):
    slots = [(reply["status"], reply["dock"], reply["start"][:19], reply["end"][:19]) for reply in replies]
    times = [(ARRIVAL + timedelta(minutes=34 * count)).isoformat() for count in range(len(replies) + 1)]
    assert sorted(slots) == [("booked", "Dock 1", start, end) for start, end in zip(times, times[1:])], slots


def check_large_notices_that_end_together():
    items = ",".join([ITEM] * 335_000)
    for memory, count in [("240M", 5), ("512M", 10)]:
        contents = [notice(f"A{number}", items) for number in range(count)]
        expect_slots_in_a_row(end_together(memory, contents))

        wrong, *rest = end_together(memory, [notice("A0", items[:-2] + "0}"), *contents[1:]])
        assert wrong["reason"] == '"items[334999].quantity": must be at least 1', wrong
        expect_slots_in_a_row(rest)


def filled(template, part):
    """Repeats `part` in place of the template's *, until the file is as large as may be."""
    return template.replace(b"*", part * ((MAX_SIZE - len(template)) // len(part))).ljust(MAX_SIZE)


def check_any_largest_files_that_end_together():
    """Each part of a notice that can be long takes a turn at filling it, in a valid and an invalid file."""
    items = ITEM.encode() + b","
    for status, template, part in [
        ("booked", notice("A", "*" + ITEM), items),
        ("canceled", notice("A", "*" + ITEM, ',"cancel":true,"revision":2'), items),
        ("invalid", notice("A", "*"), items),
        ("invalid", notice("A", "*0"), b"0,"),
        ("booked", notice("A", '{"sku":"*\\n","quantity":1}'), b"a"),
        ("invalid", notice("A", '{"sku":"a","quantity":*}'), b"1"),
        ("invalid", notice("*"), b"\x7f"),
        ("booked", notice("A", rest="*"), b',"":0'),
        ("invalid", notice("A", rest=',"\\n*":[x]'), b"\x7f"),
        ("booked", notice("A", rest=',"x":[*0]'), b"0,"),
        ("invalid", notice("A", rest=',"x":*'), b'{"":'),
        ("invalid", notice("A", rest=',"x":"*"'), b"\xff"),
    ]:
        replies = end_together("240M", [filled(template, part)] * 5)
        assert [reply["status"] for reply in replies] == [status] * 5, (template, replies)


run(
    check_collecting_from_a_full_store,
    check_large_notices_that_end_together,
    check_any_largest_files_that_end_together,
)
