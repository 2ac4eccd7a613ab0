#!/usr/bin/env python3
"""Runs the built server at its limits, for what a simulation can't show: speed and real sockets.

Each check has its own server and its own data, so any of them can run alone.
"""
import contextlib
import functools
import itertools
import json
import os
import random
import resource
import shutil
import socket
import subprocess
import time

TOKEN = os.urandom(16).hex()
PORT = int(os.environ["PORT"])
HALL = 2000

addresses = (f"127.0.{a}.{b}" for a in range(1, 255) for b in range(1, 255))
folders = (f"data-{n}" for n in itertools.count())


# ## Servers and clients


def write_office():
    # Everyone takes the longest route at one desk, which makes the most work for the forecast. The
    # office's clock is set near noon, so that midnight can't clear the hall during the test.
    now = time.gmtime()
    office = {
        "closing": "17:00",
        "utc_offset_minutes": 720 - now.tm_hour * 60 - now.tm_min,
        "desks": {"verify": {"minutes": 240}},
        "services": {"long": ["verify"] * 20},
    }
    with open("office.json", "w") as file:
        json.dump(office, file)


@contextlib.contextmanager
def running_server(data, max_files=1024):
    """Runs a server on this data folder, and kills it afterward."""
    options = ["--listen", f"127.0.0.1:{PORT}", "--office", "office.json", "--data", data]
    server = subprocess.Popen(
        [os.environ["PROGRAM"], *options],
        env={**os.environ, "STAFF_TOKENS": f"sita:{TOKEN}"},
        stdout=subprocess.PIPE,
        stderr=open("server.log", "a"),
        preexec_fn=lambda: resource.setrlimit(resource.RLIMIT_NOFILE, (max_files, max_files)),
    )
    try:
        assert server.stdout.readline().startswith(b"listening"), "the server didn't start"
        yield server
    finally:
        server.kill()
        server.wait()


class Client:
    def __init__(self, address=None):
        # Unless it's given one, each has its own address, as a phone would.
        source = (address or next(addresses), 0)
        self.socket = socket.create_connection(("127.0.0.1", PORT), 60, source)
        self.lines = self.socket.makefile()

    def read_until(self, *prefixes):
        lines = []
        while not lines or not lines[-1].startswith(prefixes):
            line = self.lines.readline()
            if not line:
                raise ConnectionError("the server closed the connection")
            lines.append(line.rstrip())
        return lines

    def ask(self, request):
        self.socket.sendall(f"{request}\n".encode())
        return self.read_until("OK", "ERR")

    def try_to_ask(self, request):
        """Returns the reply's last line, or None if the server has closed the connection."""
        if self.lines.closed:
            return None
        try:
            return self.ask(request)[-1]
        except ConnectionError:
            self.lines.close()
            self.socket.close()
            return None


def connect(request):
    client = Client()
    assert client.ask(request)[-1] == "OK", request
    return client


def fill(request, refusal):
    """Returns the clients whose request was accepted, up to the first that's refused."""
    clients = []
    while (reply := (client := Client()).ask(request)[-1]) == "OK":
        clients.append(client)
    assert reply == refusal, reply
    return clients


# ## Saved queues
# Each is made when it's first asked for, by a server that's then killed. A check runs on a copy.


def copy_of(data):
    return shutil.copytree(data, next(folders))


def fill_hall(clerk):
    """Opens counters 1 to 3, and gives numbers until the hall is full. Even ones have priority."""
    for counter in (1, 2, 3):
        assert clerk.ask(f"OPEN {counter} verify") == ["OK"]
    for number in range(1, HALL + 1):
        lane = " priority" if number % 2 == 0 else ""
        assert clerk.ask(f"TICKET long{lane}") == [f"OK {number}"]
    assert clerk.ask("TICKET long") == ["ERR full"]


@functools.cache
def full_hall():
    """Returns the data of a full hall, with number 2 at counter 1."""
    data = next(folders)
    with running_server(data):
        clerk = connect(f"STAFF {TOKEN}")
        fill_hall(clerk)
        assert clerk.ask("CALL 1") == ["OK 2"]
    return data


@functools.cache
def ten_steps_under_way():
    """Returns a full hall where ten of 999 counters have called, and when their steps can count."""
    data = copy_of(full_hall())
    with running_server(data):
        clerk = connect(f"STAFF {TOKEN}")
        for counter in range(1, 1000):
            assert clerk.ask(f"OPEN {counter} verify") == ["OK"]
        for counter in range(1, 11):
            assert clerk.ask(f"CALL {counter}")[0].startswith("OK")
    return data, time.monotonic() + 31


@functools.cache
def short_queue():
    """Returns the data of a hall with numbers 1 and 2."""
    data = next(folders)
    with running_server(data, max_files=128):
        clerk = connect(f"STAFF {TOKEN}")
        for number in (1, 2):
            assert clerk.ask("TICKET long") == [f"OK {number}"]
    return data


# ## A full hall


def check_full_hall():
    with running_server(next(folders)):
        clerk = connect(f"STAFF {TOKEN}")
        fill_hall(clerk)

        displays = [connect("WATCH") for _ in range(20)]
        phones = [connect("WATCH 2") for _ in range(200)]
        began = time.monotonic()
        assert clerk.ask("CALL 1") == ["OK 2"]
        for phone in phones:
            phone.read_until("VISITOR 2 called counter=1 ")
        for display in displays:
            display.read_until("COUNTER 1 desk=verify serving=2")
            assert sum(line.startswith("VISITOR") for line in display.read_until("END")) == HALL
        took = time.monotonic() - began
        print(f"a call reached 200 phones and 20 displays in {took:.2f} s")
        assert took < 10


def check_full_hall_with_breaks():
    with running_server(copy_of(full_hall())):
        clerk = connect(f"STAFF {TOKEN}")
        for counter in range(1, 1000):
            assert clerk.ask(f"OPEN {counter} verify") == ["OK"]
            for hour in range(15, 23):
                times = f"{hour}:00-{hour}:{1 + counter % 59:02}"
                assert clerk.ask(f"BREAK {counter} {times}") == ["OK"]
        assert clerk.ask("BREAK 999 23:00-24:00") == ["ERR too_many_breaks"]

        began = time.monotonic()
        assert clerk.ask("BREAK 999 00:00-15:00") == ["OK"]
        assert clerk.ask("CALL 999") == ["ERR on_break"]
        assert clerk.ask("UNBREAK 999 00:00") == ["OK"]
        assert clerk.ask("CALL 999") == ["OK 4"]
        board = clerk.ask("BOARD")
        took = time.monotonic() - began
        assert sum(line.count("-") for line in board if line.startswith("COUNTER")) == 999 * 8 - 1
        assert sum(line.startswith("VISITOR") for line in board) == HALL
        print(f"with eight breaks at 999 counters, four commands and a board took {took:.2f} s")
        assert took < 10


def check_full_hall_changes_lanes():
    with running_server(copy_of(full_hall())):
        clerk = connect(f"STAFF {TOKEN}")
        phone = connect(f"WATCH {HALL}")

        # Everyone but the last loses their priority, so the last is called past the whole line.
        began = time.monotonic()
        numbers = range(1, HALL)
        clerk.socket.sendall("".join(f"LANE {number} ordinary\n" for number in numbers).encode())
        assert all(clerk.read_until("OK", "ERR") == ["OK"] for _ in numbers)
        phone.read_until(f"VISITOR {HALL} waiting desk=verify lane=priority call_in=0 ")
        took = time.monotonic() - began
        print(f"{len(numbers)} changes of lane reached a phone in {took:.2f} s")
        assert clerk.ask("CALL 1") == ["OK 2"]
        assert clerk.ask("CALL 2") == [f"OK {HALL}"]


def check_full_hall_with_unattended_counters():
    data, steps_count_at = ten_steps_under_way()
    time.sleep(max(steps_count_at - time.monotonic(), 0))
    with running_server(copy_of(data)):
        clerk = connect(f"STAFF {TOKEN}")

        began = time.monotonic()
        for counter in range(1, 11):
            number = clerk.ask(f"CALL {counter}")[0].removeprefix("OK ")
            assert clerk.ask(f"DONE {counter} {number}") == ["OK next=verify"]
        board = clerk.ask("BOARD")
        took = time.monotonic() - began
        unattended = [line for line in board if line.endswith(" unattended")]
        assert unattended == [f"COUNTER {idle} desk=verify unattended" for idle in range(11, 1000)]
        assert board[1].startswith(f"DESK verify counters=999 waiting={HALL} ")
        print(f"ten steps that 989 counters sat out, and a board, took {took:.2f} s")
        assert took < 10


def check_crowd_after_kill():
    with running_server(copy_of(full_hall()), max_files=128) as server:
        clerk = connect(f"STAFF {TOKEN}")
        assert clerk.ask("CALL 1") == ["OK 2"]
        assert clerk.ask("CALL 2") == ["OK 4"]

        # Phones ask once and go silent, and then others watch, until the server is full. A clerk
        # keeps their connection, and another can still get in.
        askers = [connect("STATUS 1999") for _ in range(40)]
        watchers = fill("WATCH 1999", "ERR too_many_clients")
        assert len(watchers) > 0
        time.sleep(6)
        assert connect(f"STAFF {TOKEN}").ask("CALL 3") == ["OK 6"]
        assert clerk.ask("SKIP 1 2") == ["OK"]
        assert clerk.ask("CALL 1") == ["OK 1"]

        # Once the seats are taken, a phone that asks is answered and then disconnected.
        watchers += fill("WATCH 1999", "ERR too_many_watchers")
        assert len(watchers) > len(askers)
        assert connect("STATUS 1999").try_to_ask("STATUS 1999") is None

        # A phone that leaves makes room for another to watch.
        watchers[0].socket.shutdown(socket.SHUT_RDWR)
        time.sleep(1)
        connect("WATCH 1999")

        server.terminate()
        assert server.wait(timeout=20) == 0


# ## Crowds of phones


def small_server(max_files=128):
    """Runs a server that has room for few connections, on the short queue."""
    return running_server(copy_of(short_queue()), max_files)


def count_free_seats():
    return len(fill("WATCH 1", "ERR too_many_watchers"))


def watch_from(address):
    """Returns as many watchers as this address can get."""
    clients = []
    while (client := Client(address)).ask("WATCH 1")[-1] == "OK":
        clients.append(client)
    return clients


def check_refused_watch():
    with small_server():
        seats = count_free_seats()
    with small_server():
        mistyped = Client()
        assert mistyped.ask("WATCH 9999") == ["ERR no_such_number"]
        assert count_free_seats() == seats


def check_only_public_watchers_hold_seats():
    with small_server():
        seats = count_free_seats()
    sign_in = f"STAFF {TOKEN}"
    requests = ["WATCH", "WATCH 1", "WATCH 9999", "WATCH x", "STATUS 1", sign_in]
    for pair in itertools.product(requests, repeat=2):
        with small_server():
            client = Client()
            accepted = [request for request in pair if client.ask(request)[-1] == "OK"]
            is_seated = sign_in not in accepted and any("WATCH" in each for each in accepted)
            assert count_free_seats() == seats - is_seated, pair


def check_one_greedy_address():
    with small_server():
        hoard = watch_from(next(addresses))
        phones = [connect("WATCH 2") for _ in range(5)]


def check_addresses_share_seats():
    with small_server():
        seats = count_free_seats()

    # Whoever came first, an address gets its share, as the phones behind one router need, and
    # leaves as many for everyone else.
    for phones, routers in itertools.product([0, 1, seats // 2], [1, 2, 4]):
        with small_server():
            watchers = [connect("WATCH 1") for _ in range(phones)]
            for _ in range(routers):
                free = seats - len(watchers)
                hoard = watch_from(next(addresses))
                assert len(hoard) == (free + 1) // 2, (phones, routers, free, len(hoard))
                watchers += hoard
            assert count_free_seats() == seats - len(watchers)


def check_phones_that_keep_asking():
    with small_server():
        watchers = fill("WATCH 1", "ERR too_many_watchers")
        askers = []
        for _ in watchers:
            askers.append(Client())
            askers[-1].try_to_ask("STATUS 1")
        for _ in range(3):
            time.sleep(2)
            for client in askers:
                client.try_to_ask("STATUS 1")
        connect(f"STAFF {TOKEN}")


def check_no_crowd_locks_clerks_out():
    requests = ["WATCH 1", "STATUS 1", "WATCH 9999", "STATUS x", "SHOW 1"]
    for share_at_router, share_watching in itertools.product([1, 0.5, 0], [1, 0.5, 0]):
        rng = random.Random(1)
        router = next(addresses)
        with small_server(max_files=1024):
            crowd = []
            for _ in range(800):  # That's more than the server has room for.
                client = Client(router if rng.random() < share_at_router else None)
                request = "WATCH 1" if rng.random() < share_watching else rng.choice(requests[1:])
                client.try_to_ask(request)
                crowd.append(client)
            for client in crowd:
                client.try_to_ask(rng.choice(requests))

            # A connection that's closing keeps its place until its client stops sending. This
            # wait is far too short for anyone to be evicted as idle.
            time.sleep(0.3)

            # Clerks get in, even from behind the phones' router, and a newcomer gets an answer.
            clerks = [Client(address) for address in [router, None] * 10]
            for clerk in clerks:
                assert clerk.ask(f"STAFF {TOKEN}") == ["OK"], (share_at_router, share_watching)
            for clerk in clerks:
                assert clerk.ask("SHOW 1")[-1].startswith("OK")
            assert Client(router).ask("STATUS 1")[-1] == "OK"


write_office()
check_full_hall()
ten_steps_under_way()  # Asking early lets the other checks fill the last one's wait.
check_full_hall_with_breaks()
check_full_hall_changes_lanes()
check_crowd_after_kill()
check_refused_watch()
check_only_public_watchers_hold_seats()
check_one_greedy_address()
check_addresses_share_seats()
check_phones_that_keep_asking()
check_no_crowd_locks_clerks_out()
check_full_hall_with_unattended_counters()
