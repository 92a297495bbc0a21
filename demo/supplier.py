"""A small OFTP2 supplier, which sends notices and prints the receipts and replies that it's owed.

    python3 supplier.py HOST:PORT CODE PASSWORD [FILE...]
"""
import hashlib
import os
import socket
import sys
import time


class Refused(Exception):
    """The server ended the session or refused a file. Holds the command that said so."""


class Session:
    def __init__(self, host, port, code, password, buffer_size=16384, credit=64):
        self.socket = socket.create_connection((host, port), timeout=60)
        self.socket.setsockopt(socket.IPPROTO_TCP, socket.TCP_NODELAY, 1)
        self.input = self.socket.makefile("rb")
        self.code = code
        self.expect(b"I")
        self.send(f"X5{code:25}{password:8}{buffer_size:05}BNYN{credit:03}N{'':12}\r".encode())
        ssid = self.expect(b"X").decode()
        self.warehouse, self.buffer_size, self.credit = ssid[2:27], int(ssid[35:40]), int(ssid[44:47])

    def close(self):
        self.input.close()
        self.socket.close()

    def send(self, buffer):
        self.socket.sendall(b"\x10" + (len(buffer) + 4).to_bytes(3, "big") + buffer)

    def expect(self, letters):
        header = self.input.read(4)
        if len(header) < 4:
            raise ConnectionError("the server closed the connection")
        buffer = self.input.read(int.from_bytes(header[1:], "big") - 4)
        if buffer[0] not in letters:
            raise Refused(buffer.decode(errors="replace").strip())
        return buffer

    def start_file(self, name, stamp, content):
        """Offers a file, and returns how many of its bytes the server already has."""
        blocks = -(-len(content) // 1024)
        description = "sha256:" + hashlib.sha256(content).hexdigest()
        self.send(
            f"H{name:29}{stamp}{'':8}{self.warehouse}{self.code:25}U00000{blocks:013}{blocks:013}"
            f"{len(content) // 1024:017}000000N{len(description):03}{description}".encode()
        )
        return int(self.expect(b"2")[1:]) * 1024

    def send_data(self, content):
        per_buffer = (self.buffer_size - 1) // 64 * 63
        for count, start in enumerate(range(0, len(content), per_buffer), 1):
            buffer = bytearray(b"D")
            for at in range(start, min(start + per_buffer, len(content)), 63):
                piece = content[at : at + 63]
                buffer += bytes([len(piece) | (0x80 if at + 63 >= len(content) else 0)]) + piece
            self.send(buffer)
            if count % self.credit == 0:
                self.expect(b"C")

    def end_file(self, size):
        self.send(f"T{0:017}{size:017}".encode())
        self.expect(b"4")

    def send_file(self, name, stamp, content):
        self.send_data(content[self.start_file(name, stamp, content) :])
        self.end_file(len(content))

    def receive_file(self):
        self.send(f"2{0:017}".encode())
        content, count = b"", 0
        while (buffer := self.expect(b"DT"))[0] == ord("D"):
            at = 1
            while at < len(buffer):
                end = at + 1 + (buffer[at] & 0x3F)
                content, at = content + buffer[at + 1 : end], end
            count += 1
            if count % self.credit == 0:
                self.send(b"C  ")
        assert int(buffer[18:]) == len(content)
        self.send(b"4N")
        return content

    def collect(self):
        """Hands over the turn, and yields each receipt and reply until the turn comes back."""
        self.send(b"R")
        offers = []
        while (buffer := self.expect(b"EHRF"))[0] in b"EH":
            if buffer[0] == ord("E"):
                yield "receipt", buffer[1:27].decode().strip()
                self.send(b"P")
            else:
                yield "reply", self.receive_file().decode().strip()
                offers.append(buffer)
        for sfid in offers:
            self.send(b"E" + sfid[1:56] + sfid[81:106] + sfid[56:81] + bytes(4))
            self.expect(b"P")
        self.has_turn = buffer == b"R"

    def finish(self):
        """Yields whatever is still owed, until the server ends the session."""
        self.has_turn = True
        while self.has_turn:
            yield from self.collect()
        self.close()


def main(address, code, password, *paths):
    host, port = address.rsplit(":", 1)
    session = Session(host, int(port), code, password)
    for path in paths:
        # The same name and stamp make it the same file, so running this again resumes it.
        name = os.path.basename(path).upper()[:26]
        stamp = time.strftime("%Y%m%d%H%M%S0001", time.gmtime(os.path.getmtime(path)))
        try:
            with open(path, "rb") as file:
                session.send_file(name, stamp, file.read())
        except Refused as refusal:
            print("refused", name, refusal)
            continue
        for kind, text in session.collect():
            print(kind, text)
    for kind, text in session.finish():
        print(kind, text)


if __name__ == "__main__":
    if len(sys.argv) < 4:
        sys.exit(__doc__)
    try:
        main(*sys.argv[1:])
    except (Refused, OSError) as problem:
        sys.exit(f"the session failed: {problem}")
