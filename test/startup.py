#!/usr/bin/env python3
"""Starts the built server beside another, and on data that has lost its store."""
import sys
from pathlib import Path

sys.dont_write_bytecode = True
from harness import PORT, Server, connect, finish, logged, notice, run, submit


def contents(folder):
    return sorted(str(path) for path in Path(folder).rglob("*"))


def check_any_received_file_shows_a_lost_store():
    server, file = Server(), Path("data/notices/old/x")
    file.parent.mkdir(parents=True)
    file.touch()
    assert server.fail_to_start() == 4
    assert logged("error: the store is missing"), logged("")
    assert contents("data") == ["data/notices", "data/notices/old", "data/notices/old/x"], contents("data")

    file.unlink()
    with server:
        assert file.parent.is_dir()


def slot_for(code, password, shipment):
    session = connect(code, password)
    reply = submit(session, "N1", notice(shipment))
    finish(session)
    return f"{reply['status']} {reply['dock']} {reply['start'][11:16]}-{reply['end'][11:16]}"


def check_data_and_port_are_for_one_server():
    with Server(["BOLT"]) as server:
        assert slot_for("O0013ACME", "ANVIL", "A1") == "booked Dock 1 07:10-07:44"
        assert server.fail_to_start(port=PORT + 1) == 3
        assert server.fail_to_start(data="other") == 1
        assert slot_for("BOLT", "P", "B1") == "booked Dock 1 07:44-08:18"


run(check_any_received_file_shows_a_lost_store, check_data_and_port_are_for_one_server)
