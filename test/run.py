#!/usr/bin/env python3
"""Runs the built server on real sockets, with the largest files and many suppliers at once."""
import hashlib
import json
import os
import socket
import subprocess
import sys
import time
from concurrent.futures import ThreadPoolExecutor
from pathlib import Path

DEMO = Path(__file__).resolve().parent.parent / "demo"
sys.dont_write_bytecode = True
sys.path.insert(0, str(DEMO))
from supplier import Refused, Session

PORT = int(os.environ["PORT"])
MAX_SIZE = 8 << 20
STAMP = "202701060900000001"
SUPPLIERS, NOTICES_EACH = 20, 25

config = json.loads((DEMO / "warehouse.json").read_text())
config["days_ahead"] = 366
config["partners"] += [{"code": f"S{n}", "password": "P", "our_password": "Q"} for n in range(SUPPLIERS)]
config["partners"] += [{"code": f"MAX{n}", "password": "P", "our_password": "Q", "max_offers": n} for n in [1, 2, 100]]
Path("warehouse.json").write_text(json.dumps(config))


def start(**settings):
    flags = ["--listen", f"127.0.0.1:{PORT}", "--config", "warehouse.json", "--data", "data"]
    process = subprocess.Popen([os.environ["PROGRAM"], *flags], stdout=subprocess.PIPE, env=os.environ | settings)
    assert process.stdout.readline().startswith(b"listening"), "the server didn't start"
    return process


def connect(number=0):
    return Session("127.0.0.1", PORT, f"S{number}", "P")


def notice(shipment, items=1, **fields):
    return json.dumps({
        "shipment": shipment,
        "arrival": "2020-01-01T00:00:00Z",
        "pallets": 10,
        "items": [{"sku": f"{n:06}", "quantity": 1} for n in range(items)],
    } | fields).encode()


def replies(owed):
    return [json.loads(text) for kind, text in owed if kind == "reply"]


def check_demo():
    command = [sys.executable, DEMO / "supplier.py", f"127.0.0.1:{PORT}", "O0013ACME", "ANVIL"]
    output = subprocess.check_output([*command, DEMO / "notice.json"], text=True)
    assert output.startswith("receipt NOTICE.JSON\nreply {") and '"booked"' in output, output
    for name, status, revision in [("amendment", "booked", 2), ("cancellation", "canceled", 3)]:
        output = subprocess.check_output([*command, DEMO / f"{name}.json"], text=True)
        reply = json.loads(output.removeprefix(f"receipt {name.upper()}.JSON\nreply "))
        assert (reply["status"], reply["revision"]) == (status, revision), output


def check_largest_file_resumes_after_a_kill():
    global server
    content = notice("LARGE", items=240_000).ljust(MAX_SIZE)
    assert len(content) == MAX_SIZE
    session = connect()
    assert session.start_file("LARGE", STAMP, content) == 0
    session.send_data(content[: 5 << 20])
    server.kill()
    server.wait()
    server = start()

    session = connect()
    held = session.start_file("LARGE", STAMP, content)
    assert 4 << 20 < held <= 5 << 20, held
    session.send_data(content[held:])
    session.end_file(len(content))
    [reply] = replies(session.finish())
    assert reply["status"] == "booked" and reply["sha256"] == hashlib.sha256(content).hexdigest()
    assert Path("data/notices", reply["sha256"]).read_bytes() == content


def check_largest_amendment_and_cancellation():
    session = connect()
    for revision, fields, status in [
        (2, {"pallets": 20, "arrival": "2020-01-02T00:00:00Z"}, "booked"),
        (3, {"cancel": True}, "canceled"),
        (1_000_000, {"cancel": True, "pallets": 0}, "canceled"),
    ]:
        content = notice("LARGE", items=240_000, revision=revision, **fields).ljust(MAX_SIZE)
        session.send_file(f"LARGE{revision}", STAMP, content)
        [reply] = replies(session.collect())
        assert (reply["status"], reply["revision"]) == (status, revision), reply
    assert list(session.finish()) == []


def check_file_that_outgrows_its_estimate():
    session = connect()
    session.start_file("HUGE", STAMP, b"small")
    session.send_data(bytes(MAX_SIZE + 1))
    try:
        session.end_file(MAX_SIZE + 1)
        raise AssertionError("a file over the limit was accepted")
    except Refused as refusal:
        assert str(refusal).startswith("506"), refusal
    assert list(session.finish()) == []


def check_largest_files_that_are_not_notices():
    session = connect()
    for name, content in [("DEEP", b'{"x":'.ljust(MAX_SIZE, b"[")), ("NOISE", os.urandom(MAX_SIZE))]:
        session.send_file(name, STAMP, content)
        [reply] = replies(session.collect())
        assert reply["status"] == "invalid", reply
    assert list(session.finish()) == []


def send_each_notice_twice(number):
    session, slots = connect(number), []
    for count in range(NOTICES_EACH):
        answers = []
        for name in ["FIRST", "AGAIN"]:
            session.send_file(f"{name}{count}", STAMP, notice(f"T{count}"))
            [reply] = replies(session.collect())
            answers.append((reply["dock"], reply["start"], reply["end"]))
        assert answers[0] == answers[1], answers
        slots.append(answers[0])
    assert list(session.finish()) == []
    return slots


def check_many_suppliers():
    with ThreadPoolExecutor(SUPPLIERS) as pool:
        slots = sorted(sum(pool.map(send_each_notice_twice, range(SUPPLIERS)), []))
    assert len(slots) == SUPPLIERS * NOTICES_EACH
    for (dock, _, end), (next_dock, next_start, _) in zip(slots, slots[1:]):
        assert dock != next_dock or end <= next_start, "two slots overlap"


def offers_in_a_call(code, shipment=None):
    """Sends any shipment, accepts each reply with no receipt, and returns how many were offered."""
    session, offers = Session("127.0.0.1", PORT, code, "P"), 0
    if shipment:
        session.send_file(shipment, STAMP, notice(shipment))
    session.send(b"R")
    while (buffer := session.expect(b"EHRF"))[:1] != b"F":
        if buffer[:1] == b"H":
            session.receive_file()
            offers += 1
        else:
            session.send(b"P" if buffer[:1] == b"E" else b"R")
    assert buffer == b"F00000\r", buffer
    session.close()
    return offers


def check_suppliers_that_send_no_receipts():
    for code, total in [("MAX1", 220), ("MAX2", 439)]:
        offers = sum(offers_in_a_call(code, f"T{count}") for count in range(220))
        assert offers == total, offers
    offers = [offers_in_a_call("MAX100", "T0")] + [offers_in_a_call("MAX100") for _ in range(100)]
    assert offers == [1] * 100 + [0], offers


def restart(memory):
    global server
    server.terminate()
    assert server.wait(20) == 0, "the server didn't stop cleanly"
    server = start(STET_MEMORY=memory)


def check_full_server():
    restart("512M")
    sessions = []
    try:
        while len(sessions) < 20:
            sessions.append(connect(len(sessions) // 4))
        raise AssertionError("the server never filled up")
    except Refused as refusal:
        assert str(refusal) == "F08000", refusal
    assert len(sessions) == 10, len(sessions)
    for session in sessions:
        assert list(session.finish()) == []


def refusal_of(code, password):
    try:
        Session("127.0.0.1", PORT, code, password)
    except Refused as refusal:
        return str(refusal)


def check_one_partner_leaves_room():
    for memory in ["512M", "240M"]:  # README.md names both.
        restart(memory)
        held = [connect() for _ in range(4)]
        for _ in range(40):
            assert refusal_of("S0", "P") == "F08017too many sessions"
        assert refusal_of("S0", "GUESS").startswith("F04")

        other = connect(1)
        other.send_file(f"ROOM{memory}", STAMP, notice(f"ROOM{memory}"))
        [reply] = replies(other.finish())
        assert reply["status"] == "booked", reply
        for session in held:
            assert list(session.finish()) == []


def get_in_past_strangers(said):
    """Takes every free place with a caller that says this and no more, and then signs in."""
    strangers = [socket.create_connection(("127.0.0.1", PORT), timeout=60) for _ in range(10)]
    for stranger in strangers:
        stranger.sendall(said)
        stranger.recv(100)
    time.sleep(0.05)
    assert list(connect().finish()) == []
    for stranger in strangers:
        stranger.close()


def check_strangers_wherever_they_stop():
    restart("512M")
    start_session = b"\x10\x00\x00\x41" + f"X5{'S0':25}{'GUESS':8}02000BNYN003N{'':12}\r".encode()
    for size in range(len(start_session) + 1):
        get_in_past_strangers(start_session[:size])
    largest = b"\x10" + (99_999 + 4).to_bytes(3, "big") + b"X" * 99_999
    for size in [4, 5, 20_000, len(largest) - 1, len(largest)]:
        get_in_past_strangers(largest[:size])


def abandon(number, name, content):
    """Sends all but the end of a file, and returns how many of its bytes the server already had."""
    session = connect(number)
    held = session.start_file(name, STAMP, content)
    session.send_data(content[held:-1])
    session.send(b"F05000\r")
    assert session.input.read() == b"", "the server didn't keep the file's blocks"
    session.close()
    return held


def abandon_files_and_book(memory_before, memory_after):
    content = bytes(MAX_SIZE)
    restart(memory_before)
    for number in [1, 2]:
        for count in range(8):
            abandon(number, f"{memory_before}-{count}", content)
    restart(memory_after)
    session = connect(3)
    session.send_file(memory_before, STAMP, notice(memory_before))
    [reply] = replies(session.finish())
    assert reply["status"] == "booked", reply

    # The latest of them still resume.
    for count in [6, 7]:
        assert abandon(2, f"{memory_before}-{count}", content) == MAX_SIZE - 1024


def check_abandoned_files_leave_room():
    abandon_files_and_book("128M", "128M")


def check_abandoned_files_fit_a_lower_limit():
    abandon_files_and_book("1G", "160M")


server = start()
try:
    for check in [
        check_demo,
        check_largest_file_resumes_after_a_kill,
        check_largest_amendment_and_cancellation,
        check_file_that_outgrows_its_estimate,
        check_largest_files_that_are_not_notices,
        check_many_suppliers,
        check_suppliers_that_send_no_receipts,
        check_full_server,
        check_one_partner_leaves_room,
        check_strangers_wherever_they_stop,
        check_abandoned_files_leave_room,
        check_abandoned_files_fit_a_lower_limit,
    ]:
        began = time.monotonic()
        check()
        print(f"{check.__name__}: {time.monotonic() - began:.1f} s")
    server.terminate()
    assert server.wait(20) == 0, "the server didn't stop cleanly"
finally:
    server.kill()
