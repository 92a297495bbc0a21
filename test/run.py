#!/usr/bin/env python3
"""Runs the built server on real sockets, with the largest files and many suppliers at once."""
import hashlib
import json
import os
import socket
import subprocess
import sys
import time
from concurrent.futures import ThreadPoolExecutor
from pathlib import Path

sys.dont_write_bytecode = True
from harness import (
    MAX_SIZE, PORT, PROJECT, STAMP, Refused, Server, connect, count_replies, finish, leave, notice, reply_to, run,
    submit, visit,
)

SUPPLIERS = [f"S{number}" for number in range(20)]
NOTICES_EACH = 25
PAST = "2020-01-01T00:00:00Z"  # It counts as now, by the real clock.


def run_demo(name):
    demo = PROJECT / "demo"
    command = [sys.executable, demo / "supplier.py", f"127.0.0.1:{PORT}", "O0013ACME", "ANVIL", demo / f"{name}.json"]
    return subprocess.check_output(command, text=True)


def check_demo():
    with Server():
        for name, status, revision in [
            ("notice", "booked", 1),
            ("amendment", "booked", 2),
            ("cancellation", "canceled", 3),
        ]:
            output = run_demo(name)
            reply = json.loads(output.removeprefix(f"receipt {name.upper()}.JSON\nreply "))
            assert (reply["status"], reply["revision"]) == (status, revision), output
        assert run_demo("notice") == "refused NOTICE.JSON 313N027that file is already stored\n"


def largest_notice(**fields):
    """No two of its blocks are alike, up to its padding."""
    items = ", ".join(f'{{"sku": "{number:06}", "quantity": 1}}' for number in range(240_000))
    content = notice("LARGE", items, **{"arrival": PAST} | fields).ljust(MAX_SIZE)
    assert len(content) == MAX_SIZE
    return content


def check_largest_file_resumes_after_a_kill():
    content = largest_notice()
    with Server(SUPPLIERS) as server:
        session = connect("S0")
        assert session.start_file("LARGE", STAMP, content) == 0
        session.send_data(content[: 5 << 20])
        server.kill()
        server.start()

        session = connect("S0")
        held = session.start_file("LARGE", STAMP, content)
        assert 4 << 20 < held <= 5 << 20, held
        session.send_data(content[held:])
        session.end_file(len(content))
        reply = reply_to(session, "LARGE")
        finish(session)
        assert reply["status"] == "booked" and reply["sha256"] == hashlib.sha256(content).hexdigest()
        assert Path("data/notices", reply["sha256"]).read_bytes() == content


def check_largest_amendment_and_cancellation():
    with Server(SUPPLIERS):
        session = connect("S0")
        for revision, fields, status in [
            (1, {}, "booked"),
            (2, {"pallets": 20, "arrival": "2020-01-02T00:00:00Z"}, "booked"),
            (3, {"cancel": True}, "canceled"),
            (1_000_000, {"cancel": True, "pallets": 0}, "canceled"),
        ]:
            reply = submit(session, f"LARGE{revision}", largest_notice(revision=revision, **fields))
            assert (reply["status"], reply["revision"]) == (status, revision), reply
        finish(session)


def refusal_of(step, *arguments):
    try:
        step(*arguments)
    except Refused as refusal:
        return str(refusal)
    raise AssertionError(f"{step.__name__}{arguments} wasn't refused")


def check_file_that_outgrows_its_estimate():
    with Server(SUPPLIERS):
        session = connect("S0")
        session.start_file("HUGE", STAMP, b"small")
        session.send_data(bytes(MAX_SIZE + 1))
        assert refusal_of(session.end_file, MAX_SIZE + 1).startswith("506")
        finish(session)


def check_largest_files_that_are_not_notices():
    with Server(SUPPLIERS):
        session = connect("S0")
        for name, content in [("DEEP", b'{"x":'.ljust(MAX_SIZE, b"[")), ("NOISE", os.urandom(MAX_SIZE))]:
            reply = submit(session, name, content)
            assert reply["status"] == "invalid", reply
        finish(session)


def send_each_notice_twice(code):
    session, slots = connect(code), []
    for count in range(NOTICES_EACH):
        answers = []
        for name in ["FIRST", "AGAIN"]:
            reply = submit(session, f"{name}{count}", notice(f"T{count}", arrival=PAST))
            answers.append((reply["dock"], reply["start"], reply["end"]))
        assert answers[0] == answers[1], answers
        slots.append(answers[0])
    finish(session)
    return slots


def check_many_suppliers():
    with Server(SUPPLIERS), ThreadPoolExecutor(len(SUPPLIERS)) as pool:
        slots = sorted(sum(pool.map(send_each_notice_twice, SUPPLIERS), []))
    assert len(slots) == len(SUPPLIERS) * NOTICES_EACH
    for (dock, _, end), (next_dock, next_start, _) in zip(slots, slots[1:]):
        assert dock != next_dock or end <= next_start, "two slots overlap"


def check_suppliers_that_send_no_receipts():
    with Server(max_offers={"MAX1": 1, "MAX2": 2, "MAX100": 100}):
        for code, total in [("MAX1", 220), ("MAX2", 439)]:
            offers = sum(count_replies(visit(code, f"T{count}")) for count in range(220))
            assert offers == total, offers
        offers = [count_replies(visit("MAX100", shipment)) for shipment in ["T0"] + [None] * 100]
        assert offers == [1] * 100 + [0], offers


def check_full_server():
    with Server(SUPPLIERS, memory="512M"):
        sessions = [connect(SUPPLIERS[count // 4]) for count in range(10)]
        assert refusal_of(connect, "S2") == "F08000"
        for session in sessions:
            finish(session)


def book(code):
    session = connect(code)
    reply = submit(session, "N1", notice("A1"))
    assert reply["status"] == "booked", reply
    finish(session)


def check_one_partner_leaves_room():
    for memory in ["512M", "240M"]:  # README.md names both.
        with Server(SUPPLIERS, memory=memory):
            held = [connect("S0") for _ in range(4)]
            for _ in range(40):
                assert refusal_of(connect, "S0") == "F08017too many sessions"
            assert refusal_of(connect, "S0", "GUESS").startswith("F04")
            book("S1")
            for session in held:
                finish(session)


def get_in_past_strangers(said):
    """Takes every free place with a caller that says this and no more, and then signs in."""
    strangers = [socket.create_connection(("127.0.0.1", PORT), timeout=60) for _ in range(10)]
    for stranger in strangers:
        stranger.sendall(said)
        stranger.recv(100)
    time.sleep(0.05)
    finish(connect("S0"))
    for stranger in strangers:
        stranger.close()


def check_strangers_wherever_they_stop():
    with Server(SUPPLIERS, memory="512M"):
        start_session = b"\x10\x00\x00\x41" + f"X5{'S0':25}{'GUESS':8}02000BNYN003N{'':12}\r".encode()
        for size in range(len(start_session) + 1):
            get_in_past_strangers(start_session[:size])
        largest = b"\x10" + (99_999 + 4).to_bytes(3, "big") + b"X" * 99_999
        for size in [4, 5, 20_000, len(largest) - 1, len(largest)]:
            get_in_past_strangers(largest[:size])


def abandon(code, name, content):
    """Sends all but the end of a file, and returns how many of its bytes the server already had."""
    session = connect(code)
    held = session.start_file(name, STAMP, content)
    session.send_data(content[held:-1])
    leave(session, code=5)
    return held


def abandon_files_and_book(memory_before, memory_after):
    content = bytes(MAX_SIZE)
    with Server(SUPPLIERS, memory=memory_before) as server:
        for code in ["S1", "S2"]:
            for count in range(8):
                abandon(code, f"F{count}", content)
        server.stop()
        server.memory = memory_after
        server.start()
        book("S3")

        # The latest of them still resume.
        for count in [6, 7]:
            assert abandon("S2", f"F{count}", content) == MAX_SIZE - 1024


def check_abandoned_files_leave_room():
    abandon_files_and_book("128M", "128M")


def check_abandoned_files_fit_a_lower_limit():
    abandon_files_and_book("1G", "160M")


run(
    check_demo,
    check_largest_file_resumes_after_a_kill,
    check_largest_amendment_and_cancellation,
    check_file_that_outgrows_its_estimate,
    check_largest_files_that_are_not_notices,
    check_many_suppliers,
    check_suppliers_that_send_no_receipts,
    check_full_server,
    check_one_partner_leaves_room,
    check_strangers_wherever_they_stop,
    check_abandoned_files_leave_room,
    check_abandoned_files_fit_a_lower_limit,
)
