"""What the scripts share: starting the built server, and calling it."""
import http.client
import json
import os
import subprocess
import threading
import time
from concurrent.futures import ThreadPoolExecutor

MANAGER, AGRONOMIST = "the-managers-long-token", "the-agronomists-long-token"
connections = threading.local()


def start():
    tokens = {"MANAGER_TOKENS": f"marta:{MANAGER}", "AGRONOMIST_TOKENS": f"alonso:{AGRONOMIST}"}
    with open("log.txt", "a") as log:
        server = subprocess.Popen(
            [os.environ["PROGRAM"]], env=os.environ | tokens, stdout=subprocess.PIPE, stderr=log
        )
    assert server.stdout.readline(), open("log.txt").read()
    connections.__dict__.clear()
    return server


def kill(server):
    server.kill()
    server.wait()


def restart(server):
    """Kills the server with no warning, and starts another on its data."""
    kill(server)
    return start()


def call(method, path, body=None, token=MANAGER, status=201):
    if not hasattr(connections, "open"):
        connections.open = http.client.HTTPConnection("127.0.0.1", os.environ["PORT"], timeout=90)
    headers = {"authorization": f"Bearer {token}", "content-type": "application/json"}
    connections.open.request(method, path, body and json.dumps(body), headers)
    reply = connections.open.getresponse()
    text = reply.read()
    assert reply.status == status, (path, reply.status, text)
    return text and json.loads(text)


def get(path):
    began = time.monotonic()
    reply = call("GET", path, status=200)
    print(f"{time.monotonic() - began:.3f} s for {path}")
    return reply


def add_device(name, **device):
    call("PUT", f"/devices/{name}", device)
    return name, call("POST", f"/devices/{name}/key")["key"]


def add_block(name, first_day):
    block = dict(name=name, area_m2=10_000, station="hill", crop_factor=0.5, first_day=str(first_day))
    call("PUT", f"/blocks/{name}", block)
    call("PUT", f"/blocks/{name}/soils/{first_day}", {"capacity_liters": 900_000}, AGRONOMIST)


def send_all(events):
    def send(item):
        (name, key), event = item
        call("POST", f"/devices/{name}/events", event, key)

    with ThreadPoolExecutor(16) as pool:
        list(pool.map(send, events))
