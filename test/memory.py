#!/usr/bin/env python3
"""Runs the built server with its memory limit in reach, which a scene can't show."""
import hashlib
import itertools
import json
import os
import shutil
import subprocess
import sys
import threading
import time
from concurrent.futures import ThreadPoolExecutor
from contextlib import contextmanager
from datetime import datetime, timedelta
from pathlib import Path

PROJECT = Path(__file__).resolve().parent.parent
sys.dont_write_bytecode = True
sys.path.insert(0, str(PROJECT / "demo"))
from supplier import Refused, Session

PORT = int(os.environ["PORT"])
STAMP = "202701060900000001"
MAX_SIZE = 8 << 20
ITEM = '{"sku":"a","quantity":1}'

# A Tuesday that's still to come, when Dock 1 is open whether or not it's summer.
TODAY = datetime.now().replace(hour=7, minute=10, second=0, microsecond=0)
ARRIVAL = TODAY + timedelta(days=8 - TODAY.weekday())


@contextmanager
def server(memory, partners, old_data=None):
    """Runs a server for `partners`, which maps each code to its max_offers."""
    config = json.loads((PROJECT / "demo/warehouse.json").read_text())
    config["partners"] = [
        {"code": code, "password": "P", "our_password": "Q", "max_offers": offers} for code, offers in partners.items()
    ]
    Path("warehouse.json").write_text(json.dumps(config))
    shutil.rmtree("data", ignore_errors=True)
    if old_data:
        shutil.copytree(old_data, "data")

    command = [os.environ["PROGRAM"], "--listen", f"127.0.0.1:{PORT}", "--config", "warehouse.json", "--data", "data"]
    with open("log", "w") as log:
        process = subprocess.Popen(command, stdout=subprocess.PIPE, stderr=log, env=os.environ | {"STET_MEMORY": memory})
    try:
        assert process.stdout.readline().startswith(b"listening"), "the server didn't start"
        yield
        process.terminate()
        assert process.wait(20) == 0, "the server didn't stop cleanly"
    finally:
        process.kill()
        stopped = logged("task stopped")
        assert not stopped, stopped


def logged(start):
    return [line for line in Path("log").read_text().splitlines() if line.startswith(start)]


def connect(code):
    return Session("127.0.0.1", PORT, code, "P")


def leave(session):
    session.send(b"F00000\r")
    session.input.read()
    session.close()


def notice(shipment, items="", rest=""):
    return f'{{"shipment":"{shipment}","arrival":"{ARRIVAL.isoformat()}Z","pallets":12,"items":[{items}]{rest}}}'.encode()


def send_and_leave(code):
    session = connect(code)
    session.send_file("N1", STAMP, notice("S1"))
    leave(session)


def visit(code, takes_replies=True):
    """Takes what's owed and sends no receipts. Returns the names in the receipts and the replies."""
    session, names = connect(code), []
    session.send(b"R")
    while (buffer := session.expect(b"EHRF"))[:1] != b"F":
        if buffer[:1] == b"R":
            session.send(b"R")
            continue
        if buffer[:1] == b"E":
            session.send(b"P")
        elif takes_replies:
            session.receive_file()
        else:
            leave(session)
            return names
        names.append(buffer[1:27].decode().strip())
    assert buffer == b"F00000\r", buffer
    session.close()
    return names


def fill_with_files(code, prefix="F"):
    """Sends one-byte files until 50 in a row get 08. Returns how many were stored."""
    session, stored, refusals = connect(code), 0, 0
    for number in itertools.count():
        try:
            session.send_file(f"{prefix}{number}", STAMP, b"x")
            stored, refusals = stored + 1, 0
        except Refused as refusal:
            assert str(refusal) == "F08021can't save, try later", refusal
            session.close()
            refusals += 1
            if refusals == 50:
                return stored
            session = connect(code)


def fill_with_descriptions(codes):
    """Takes most of the memory in seconds. Each of an unfinished file's 999 bad bytes is kept as three."""
    for code, number in itertools.product(codes, range(8)):
        session = connect(code)
        head = f"H{f'F{number}':29}{STAMP}{'':8}{session.warehouse}{code:25}U{'0' * 48}000000N999"
        session.send(head.encode() + b"\xff" * 999)
        if session.expect(b"2F")[:1] == b"F":
            return session.close()
        leave(session)
    raise AssertionError("the server never filled up")


def check_collects_twice(code):
    assert [visit(code) for _ in range(3)] == [["N1", "SLOT-1"], ["SLOT-1"], []]
    assert f"stopped offering SLOT-1 to {code} after offer 2" in logged("stopped offering")


def check_collecting_from_a_full_store():
    fillers = [f"S{number}" for number in range(3000)]
    partners = {"ACME": 2, "O0013BOLT": 2, "COG": None} | dict.fromkeys(fillers)
    with server("64M", partners, old_data=PROJECT / "src/golden/before_revisions"):
        send_and_leave("O0013BOLT")
        send_and_leave("COG")
        fill_with_descriptions(fillers)
        fill_with_files(fillers[-1])
        check_collects_twice("ACME")  # An older build stored its reply.
        check_collects_twice("O0013BOLT")
        assert [visit("COG") for _ in range(3)] == [["N1", "SLOT-1"], ["SLOT-1"], ["SLOT-1"]]


def end_together(memory, contents):
    """Sends each file as a partner of its own, and ends them all at once. Returns their replies."""
    barrier = threading.Barrier(len(contents), timeout=60)

    def send(number):
        session, content = connect(f"S{number}"), contents[number]
        session.start_file("LARGE", STAMP, content)
        session.send_data(content)
        barrier.wait()
        session.end_file(len(content))
        [receipt, (_, reply)] = session.finish()
        assert receipt == ("receipt", "LARGE"), receipt
        assert Path("data/notices", hashlib.sha256(content).hexdigest()).read_bytes() == content
        return json.loads(reply)

    with server(memory, {f"S{number}": None for number in range(len(contents))}):
        with ThreadPoolExecutor(len(contents)) as pool:
            return list(pool.map(send, range(len(contents))))


def check_slots_follow_each_other(replies):
    slots = [(reply["status"], reply["dock"], reply["start"][:19], reply["end"][:19]) for reply in replies]
    times = [(ARRIVAL + timedelta(minutes=34 * count)).isoformat() for count in range(len(replies) + 1)]
    assert sorted(slots) == [("booked", "Dock 1", start, end) for start, end in zip(times, times[1:])], slots


def check_large_notices_that_end_together():
    items = ",".join([ITEM] * 335_000)
    for memory, count in [("240M", 5), ("512M", 10)]:
        contents = [notice(f"A{number}", items) for number in range(count)]
        check_slots_follow_each_other(end_together(memory, contents))

        wrong, *rest = end_together(memory, [notice("A0", items[:-2] + "0}"), *contents[1:]])
        assert wrong["reason"] == '"items[334999].quantity": must be at least 1', wrong
        check_slots_follow_each_other(rest)


def filled(template, part):
    """Repeats `part` in place of the template's *, until the file is as large as may be."""
    return template.replace(b"*", part * ((MAX_SIZE - len(template)) // len(part))).ljust(MAX_SIZE)


def check_any_largest_files_that_end_together():
    """Each part of a notice that can be long takes a turn at filling it, in a valid and an invalid file."""
    items = ITEM.encode() + b","
    for status, template, part in [
        ("booked", notice("A", "*" + ITEM), items),
        ("canceled", notice("A", "*" + ITEM, ',"cancel":true,"revision":2'), items),
        ("invalid", notice("A", "*"), items),
        ("invalid", notice("A", "*0"), b"0,"),
        ("booked", notice("A", '{"sku":"*\\n","quantity":1}'), b"a"),
        ("invalid", notice("A", '{"sku":"a","quantity":*}'), b"1"),
        ("invalid", notice("*"), b"\x7f"),
        ("booked", notice("A", rest="*"), b',"":0'),
        ("invalid", notice("A", rest=',"\\n*":[x]'), b"\x7f"),
        ("booked", notice("A", rest=',"x":[*0]'), b"0,"),
        ("invalid", notice("A", rest=',"x":*'), b'{"":'),
        ("invalid", notice("A", rest=',"x":"*"'), b"\xff"),
    ]:
        replies = end_together("240M", [filled(template, part)] * 5)
        assert [reply["status"] for reply in replies] == [status] * 5, (template, replies)


def run(*checks):
    for check in checks:
        began = time.monotonic()
        check()
        print(f"{check.__name__}: {time.monotonic() - began:.1f} s")


if __name__ == "__main__":
    run(
        check_collecting_from_a_full_store,
        check_large_notices_that_end_together,
        check_any_largest_files_that_end_together,
    )
