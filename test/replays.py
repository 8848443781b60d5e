#!/usr/bin/env python3
# Has a publisher keep replaying its notices on the built server, while a holder signs in to match.
import contextlib, socket, time
from collections import Counter
from concurrent.futures import ThreadPoolExecutor
from functools import partial
from harness import PORT, YEAR, Client, run_checks, serve, token
from setups import LONG_LANGUAGES, TITLES, ask_birch, define


@contextlib.contextmanager
def sign_in(name, patience=120):
    with socket.create_connection(("127.0.0.1", PORT), timeout=patience) as connection:
        connection.sendall(f"HELLO {token(name)} 0\n".encode())
        with connection.makefile("rb") as received:
            yield received


# Returns all that the publisher should then be sent when it signs in.
def make_offers(name, count, rights):
    clients = [Client(name) for _ in range(10)]
    for first in range(0, count, len(clients)):
        for n, client in enumerate(clients, first):
            client.send(f"OFFER {TITLES[n % 50]} {name} 1h exclusive {rights} {YEAR} 1")
        assert all(client.reply().startswith("OK") for client in clients)
    for client in clients:
        client.close()

    with sign_in(name) as received:
        lines = [received.readline() for _ in range(count + 1)]
    assert [int(line.split()[1]) for line in lines[1:]] == list(range(1, count + 1))
    assert len({line.split()[3] for line in lines[1:]}) == count
    return b"".join(lines)


# Signs in and reads just that much. Returns whether the publisher had a connection to spare.
def replay(name, expected, pause=0):
    with sign_in(name) as received:
        greeting = received.readline()
        if greeting.startswith(b"ERR limit"):
            return False  # The server hasn't yet seen that the last ones were closed.
        time.sleep(pause)
        assert greeting + received.read(len(expected) - len(greeting)) == expected, greeting
        return True


# Birch signs in about three times a second, while each of the floods is run over and over.
def sign_in_during(floods, seconds):
    end = time.monotonic() + seconds

    def repeat(flood):
        served = 0
        while time.monotonic() < end:
            served += flood()
        return served

    def greet():
        with contextlib.suppress(socket.timeout), sign_in("birch", patience=3) as received:
            return received.readline()
        return "no answer"

    with ThreadPoolExecutor(len(floods) + 30) as pool:
        running = [pool.submit(repeat, flood) for flood in floods]
        tries = []
        while time.monotonic() < end:
            time.sleep(0.3)
            tries.append(pool.submit(greet))
        greetings = Counter(greeting.result() for greeting in tries)
        assert list(greetings) == [b"OK publisher birch\n"], greetings
        assert sum(flood.result() for flood in running) >= len(floods)


def match_after(seconds):
    time.sleep(seconds)
    Client("birch").must("MATCH 1")


def replay_many_notices(many):
    with ThreadPoolExecutor() as pool:
        match = pool.submit(match_after, 10)
        sign_in_during([lambda: replay("ash", many)] * 31, 20)
        match.result()


# Three rivals replay many notices, large ones and just a few. Each has connections that read them
# all, that stop partway, and that keep the server waiting.
def replay_in_every_way(many):
    large = make_offers("dale", 2_000, f"world {','.join(LONG_LANGUAGES)}")
    few = make_offers("elm", 200, "world all")
    floods = [
        partial(replay, name, notices[:size], pause)
        for name, notices in (("ash", many), ("dale", large), ("elm", few))
        for size, pause in ((None, 0), (len(notices) // 2, 0), (100, 0), (None, 2))
    ]
    sign_in_during(floods * 7, 8)


with serve(["ash", "birch", "cedar", "dale", "elm"]):
    agent, cedar = Client("agent"), Client("cedar")
    define(agent, "TITLE", TITLES)
    define(agent, "LANGUAGE", LONG_LANGUAGES)
    ask_birch(agent, cedar)
    agent.close()
    cedar.close()

    many = make_offers("ash", 50_000, "world all")
    run_checks([replay_many_notices, replay_in_every_way], many)
