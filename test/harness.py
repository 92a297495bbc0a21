"""What the scripts in test/ and slow/ share. They run the built server, $PROGRAM, at $PORT."""
import itertools
import json
import os
import shutil
import subprocess
import sys
import time
from datetime import datetime, timedelta
from pathlib import Path

PROJECT = Path(__file__).resolve().parent.parent
sys.path.insert(0, str(PROJECT / "demo"))
from supplier import Refused, Session

PORT = int(os.environ["PORT"])
STAMP = "202701060900000001"
MAX_SIZE = 8 << 20

# 07:10 UTC on a Tuesday that's still to come, when Dock 1 is open whether or not it's summer.
TODAY = datetime.now().replace(hour=7, minute=10, second=0, microsecond=0)
ARRIVAL = TODAY + timedelta(days=8 - TODAY.weekday())


def run(*checks):
    for check in checks:
        began = time.monotonic()
        check()
        print(f"{check.__name__}: {time.monotonic() - began:.1f} s")


class Server:
    """A server with the demo's config and new data, which runs inside a `with`.

    It also has these partners, and `max_offers` maps some of them to that limit.
    """

    def __init__(self, partners=(), max_offers={}, memory=None, old_data=None):
        config = json.loads((PROJECT / "demo/warehouse.json").read_text())
        config["days_ahead"] = 366
        config["partners"] += [
            {"code": code, "password": "P", "our_password": "Q", "max_offers": max_offers.get(code)}
            for code in [*max_offers, *partners]
        ]
        Path("warehouse.json").write_text(json.dumps(config))
        Path("log").write_text("")
        shutil.rmtree("data", ignore_errors=True)
        if old_data:
            shutil.copytree(old_data, "data")
        self.memory = memory

    def __enter__(self):
        self.start()
        return self

    def __exit__(self, failure, *_):
        try:
            if failure:
                print("The log ends:", *logged("")[-20:], sep="\n", file=sys.stderr)
            else:
                self.stop()
        finally:
            self.kill()
        assert not logged("task stopped"), logged("task stopped")

    def launch(self, data="data", port=PORT):
        flags = ["--listen", f"127.0.0.1:{port}", "--config", "warehouse.json", "--data", data]
        settings = os.environ | ({"STET_MEMORY": self.memory} if self.memory else {})
        with open("log", "a") as log:
            return subprocess.Popen([os.environ["PROGRAM"], *flags], stdout=subprocess.PIPE, stderr=log, env=settings)

    def start(self):
        self.process = self.launch()
        if not self.process.stdout.readline().startswith(b"listening"):
            self.kill()
            raise AssertionError(f"the server didn't start: {logged('')}")

    def fail_to_start(self, data="data", port=PORT):
        """Runs a copy that mustn't get as far as listening, and returns its exit code."""
        process = self.launch(data, port)
        try:
            assert b"listening" not in process.communicate(timeout=60)[0]
        finally:
            process.kill()
        return process.returncode

    def stop(self):
        self.process.terminate()
        assert self.process.wait(20) == 0, "the server didn't stop cleanly"

    def kill(self):
        self.process.kill()
        self.process.wait()


def logged(start):
    return [line for line in Path("log").read_text().splitlines() if line.startswith(start)]


def connect(code, password="P"):
    return Session("127.0.0.1", PORT, code, password)


def leave(session, code=0):
    """Ends a session, and waits until the server has saved what it will and closed the connection."""
    session.send(f"F{code:02}000\r".encode())
    assert session.input.read() == b"", "the server had more to say"
    session.close()


def notice(shipment, items="", rest="", **fields):
    """`items` is what's between the list's brackets, and `rest` follows the list. Neither has to be JSON."""
    usual = {"shipment": shipment, "arrival": f"{ARRIVAL.isoformat()}Z", "pallets": 12}
    head = json.dumps(usual | fields, separators=(",", ":")).removesuffix("}")
    return f'{head},"items":[{items}]{rest}}}'.encode()


def reply_to(session, name):
    """Takes the receipt and the reply for the file that has just ended, and returns that reply."""
    [receipt, (kind, reply)] = session.collect()
    assert (receipt, kind) == (("receipt", name), "reply"), (receipt, kind)
    return json.loads(reply)


def submit(session, name, content):
    session.send_file(name, STAMP, content)
    return reply_to(session, name)


def finish(session):
    assert list(session.finish()) == [], "something was still owed"


def send_and_leave(code):
    session = connect(code)
    session.send_file("N1", STAMP, notice("S1"))
    leave(session)


def visit(code, shipment=None, takes_replies=True):
    """Sends any shipment, takes what's owed and sends no receipts. Returns the names of what it took."""
    session, names = connect(code), []
    if shipment:
        session.send_file(shipment, STAMP, notice(shipment))
    session.send(b"R")
    while (buffer := session.expect(b"EHRF"))[:1] != b"F":
        if buffer[:1] == b"R":
            session.send(b"R")
            continue
        if buffer[:1] == b"E":
            session.send(b"P")
        elif takes_replies:
            session.receive_file()
        else:
            leave(session)
            return names
        names.append(buffer[1:27].decode().strip())
    assert buffer == b"F00000\r", buffer
    session.close()
    return names


def count_replies(names):
    return sum(name.startswith("SLOT-") for name in names)


def collect_twice(code):
    """For a partner whose max_offers is 2, and which is owed all that `send_and_leave` leaves."""
    assert [visit(code) for _ in range(3)] == [["N1", "SLOT-1"], ["SLOT-1"], []]
    assert f"stopped offering SLOT-1 to {code} after offer 2" in logged("stopped offering")


def fill_with_files(code, prefix="F"):
    """Sends one-byte files until 50 in a row get 08. Returns how many were stored."""
    session, stored, refusals = connect(code), 0, 0
    for number in itertools.count():
        try:
            session.send_file(f"{prefix}{number}", STAMP, b"x")
            stored, refusals = stored + 1, 0
        except Refused as refusal:
            assert str(refusal) == "F08021can't save, try later", refusal
            session.close()
            refusals += 1
            if refusals == 50:
                return stored
            session = connect(code)
