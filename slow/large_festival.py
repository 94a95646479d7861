"""Fills the built server with a festival of Tallinn's size, checks its sums and times its screens.

    stet build && python3 slow/large_festival.py tmp/main
"""
import http.client
import json
import os
import socket
import subprocess
import sys
import tempfile
import threading
import time
from concurrent.futures import ThreadPoolExecutor

SONGS, MEASURES, PRINTINGS, CHOIRS, TICKS_PER_CHOIR = 40, 5, 4, 1000, 100
CROWD = 500  # corrections in one measure, for which there is no limit
LONG_SONG = 9999  # measures, which is the limit, with a correction in each
ADMIN = {"email": "admin@example.com", "password": "a-long-test-password"}


class Client:
    def __init__(self, port):
        self.port, self.cookie, self.local = port, "", threading.local()

    def call(self, export, **arguments):
        if not hasattr(self.local, "connection"):
            self.local.connection = http.client.HTTPConnection("127.0.0.1", self.port, timeout=60)
        headers = {"content-type": "application/json", "cookie": self.cookie}
        headers["origin"] = f"http://127.0.0.1:{self.port}"
        self.local.connection.request("POST", f"/_calls/{export}", json.dumps(arguments), headers)
        reply = self.local.connection.getresponse()
        body = reply.read()
        assert reply.status < 300, (export, reply.status, body)
        self.cookie = reply.getheader("set-cookie", self.cookie).split(";")[0]
        return json.loads(body or "null")

    def timed(self, export, **arguments):
        start = time.monotonic()
        result = self.call(export, **arguments)
        print(f"{export}: {1000 * (time.monotonic() - start):.0f} ms")
        return result


def add_corrections(client, printings):
    """Every printing is wrong at every place."""
    printed = [{"printing_id": id, "says": "F4"} for id in printings]
    wording = {"reading": "F#4", "printed": printed, "note": ""}
    for number in range(SONGS):
        song = client.call("songs/add", details={"title": f"Song {number}", "composer": "Anon"})
        for measure in range(1, MEASURES + 1):
            place = dict(song_id=song, measure=measure, voice="alto", aspect="pitch", detail="")
            yield client.call("rulings/record", correction={"place": place, "wording": wording})


def add_choir(client, number, printing, corrections):
    choir = client.call("choirs/add", details={"name": f"Choir {number}", "printing_id": printing})
    books = {"choir_id": choir, "printing_id": printing}
    for correction in corrections[:TICKS_PER_CHOIR]:
        client.call("ticks/tick", seen={"books": books, "correction_id": correction, "revision": 1})
    return choir


def give_programmes(client, choirs, printings, corrections):
    """Every choir names a printing for every song: its own where it has ticks, or else the next."""
    by_correction = {row["id"]: row["song"] for row in client.call("corrections/list")}
    ticked = {by_correction[id] for id in corrections[:TICKS_PER_CHOIR]}
    songs = client.call("songs/list")
    for number, choir in enumerate(choirs):
        changes = {}
        for song in songs:
            printing = printings[(number + (song["details"]["title"] not in ticked)) % PRINTINGS]
            changes[song["id"]] = {"seen": "follow_main", "chosen": {"named": printing}}
        (client.call if number else client.timed)("programmes/choose", choir_id=choir, changes=changes)
    assert len(client.timed("programmes/of_choir", choir_id=choirs[0])["entries"]) == SONGS


def change_contents(client, choirs):
    """A new printing loses every song and gets them back. A song goes, with every choir's choice."""
    ids = [song["id"] for song in client.call("songs/list")]
    printing = client.call("printings/add", details={"name": "Late", "description": ""})
    for is_held in [False, True]:
        client.timed("contents/change", printing_id=printing, holds=dict.fromkeys(ids, is_held))

    details = {"title": "Dropped", "composer": "Anon"}
    song = client.call("songs/add", details=details)
    for choir in choirs:
        dropping = {song: {"seen": "follow_main", "chosen": "not_sung"}}
        client.call("programmes/choose", choir_id=choir, changes=dropping)
    client.timed("songs/remove", seen={"id": song, "details": details})


def check_screens(client, choirs, corrections):
    left = len(corrections) - TICKS_PER_CHOIR
    assert len(client.timed("corrections/list")) == len(corrections)
    assert len(client.timed("sheets/of_choir", choir_id=choirs[0])["lines"]) == left
    assert client.timed("progress/of_correction", id=corrections[0])["pencilled"] == CHOIRS
    progress = client.timed("progress/of_choirs")
    assert [(row["left"], row["done"]) for row in progress] == [(left, TICKS_PER_CHOIR)] * CHOIRS


def crowd_one_measure(client, printing):
    """Every other mark is withdrawn, so each erasure has a reminder of all the rest."""
    song = client.call("songs/add", details={"title": "Crowded", "composer": "Anon"})
    wording = {"reading": "F#4", "printed": [{"printing_id": printing, "says": "F4"}], "note": ""}
    choir = client.call("choirs/add", details={"name": "Crowded", "printing_id": printing})
    books = {"choir_id": choir, "printing_id": printing}
    for number in range(CROWD):
        place = dict(song_id=song, measure=1, voice="alto", aspect="pitch", detail=f"bar {number}")
        record = client.timed if number == CROWD - 1 else client.call
        id = record("rulings/record", correction={"place": place, "wording": wording})
        client.call("ticks/tick", seen={"books": books, "correction_id": id, "revision": 1})
        if number % 2:
            version = {"correction_id": id, "number": 1}
            client.call("rulings/set_withdrawn", seen=version, is_withdrawn=True)

    lines = client.timed("sheets/of_choir", choir_id=choir)["lines"]
    kept = [[it["place"]["detail"] for it in line["keep"]] for line in lines if line["keep"]]
    assert kept == [[f"bar {number}" for number in range(0, CROWD, 2)]] * (CROWD // 2)
    client.timed("rulings/set_withdrawn", seen=version | {"number": 2}, is_withdrawn=False)


def tick_off_a_long_song(client, printing):
    """One press ticks every measure, a second ticks none, and one Undo brings them all back."""
    song = client.call("songs/add", details={"title": "Long", "composer": "Anon"})
    wording = {"reading": "F#4", "printed": [{"printing_id": printing, "says": "F4"}], "note": ""}
    choir = client.call("choirs/add", details={"name": "Patient", "printing_id": printing})
    revisions = {}
    for measure in range(1, LONG_SONG + 1):
        place = dict(song_id=song, measure=measure, voice="alto", aspect="pitch", detail="")
        revisions[client.call("rulings/record", correction={"place": place, "wording": wording})] = 1

    left = lambda: client.call("sheets/of_choir", choir_id=choir)["tally"]["left"]
    before = left()
    books = {"choir_id": choir, "printing_id": printing}
    shown = {"books": books, "song_id": song, "revisions": revisions}
    ticks = client.timed("ticks/tick_song", seen=shown)
    assert len(ticks["ids"]) == LONG_SONG and left() == before - LONG_SONG
    assert client.timed("ticks/tick_song", seen=shown)["ids"] == {}
    client.timed("ticks/undo_song", saved=ticks)
    assert left() == before


def play(client):
    client.call("account/sign_in", **ADMIN)
    names = [f"Printing {number}" for number in range(PRINTINGS)]
    printings = [client.call("printings/add", details={"name": n, "description": ""}) for n in names]
    corrections = list(add_corrections(client, printings))
    with ThreadPoolExecutor(16) as pool:
        add = lambda number: add_choir(client, number, printings[number % PRINTINGS], corrections)
        choirs = list(pool.map(add, range(CHOIRS)))

    client.local = threading.local()  # The first connection has been idle for too long.
    check_screens(client, choirs, corrections)
    give_programmes(client, choirs, printings, corrections)
    check_screens(client, choirs, corrections)
    change_contents(client, choirs)
    crowd_one_measure(client, printings[0])
    tick_off_a_long_song(client, printings[0])


def wait_until_open(port):
    for _ in range(100):
        with socket.socket() as probe:
            if probe.connect_ex(("127.0.0.1", port)) == 0:
                return
        time.sleep(0.1)


def main():
    with socket.create_server(("127.0.0.1", 0)) as free:
        port = free.getsockname()[1]
    with tempfile.TemporaryDirectory() as folder:
        settings = {"PORT": str(port), "DATA": f"{folder}/data"}
        settings |= {"ADMIN_EMAIL": ADMIN["email"], "ADMIN_PASSWORD": ADMIN["password"]}
        quiet = {"stdout": subprocess.DEVNULL, "stderr": subprocess.DEVNULL}
        server = subprocess.Popen([sys.argv[1]], env=os.environ | settings, **quiet)
        try:
            wait_until_open(port)
            play(Client(port))
            with open(f"/proc/{server.pid}/status") as status:
                print(next(line for line in status if line.startswith("VmHWM")), end="")
        finally:
            server.terminate()
            server.wait()


main()
