"""What the scripts here share. Importing this sets one up as `stet test` would, in an empty folder.
Run `stet build` first."""
import itertools
import json
import os
import socket
import sys
import tempfile
from pathlib import Path

top = Path(__file__).resolve().parent.parent
sys.path.append(str(top / "test"))
os.environ.setdefault("PROGRAM", str(top / "tmp/main"))
os.environ.setdefault("PORT", "18080")
folder = tempfile.TemporaryDirectory()
os.chdir(folder.name)

from client import MANAGER, connections


def send_millions(events):
    """Posts each device's event as the manager, without waiting for one reply to send the next."""
    events = iter(events)
    lines = [socket.create_connection(("127.0.0.1", int(os.environ["PORT"]))) for _ in range(100)]
    while batch := list(itertools.islice(events, 25 * len(lines))):
        shares = [(line, batch[i :: len(lines)]) for i, line in enumerate(lines)]
        for line, share in shares:
            line.sendall("".join(request(*item) for item in share).encode())
        for line, share in shares:
            replies = b""
            while replies.count(b"}") < len(share):
                replies += line.recv(1 << 16) or sys.exit("the server hung up")
            assert replies.count(b"HTTP/1.1 201") == len(share), replies
    connections.__dict__.clear()  # An idle one may have been closed meanwhile.


def request(device, event):
    body = json.dumps(event)
    return (
        f"POST /devices/{device}/events HTTP/1.1\r\nhost: 127.0.0.1\r\n"
        f"authorization: Bearer {MANAGER}\r\ncontent-type: application/json\r\n"
        f"content-length: {len(body)}\r\n\r\n{body}"
    )
