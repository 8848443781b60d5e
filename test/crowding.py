#!/usr/bin/env python3
# Uses up all that it can of the built server, while a holder's time to match is running.
import itertools, tempfile, time
from string import ascii_lowercase, digits
from harness import YEAR, Client, peak_megabytes, serve

PUBLISHERS = ["ash", "birch"]


# Has Ash agree a deal that's put to Birch, and returns its id.
def ask_birch(agent, ash):
    agent.must("TITLE dune")
    agent.must("REFUSAL dune birch:1h")
    deal = agent.must(f"OFFER dune ash 1h exclusive world all {YEAR} 1")
    ash.must(f"ACCEPT {deal}")
    return deal


def take_every_connection():
    with serve(PUBLISHERS, max_files=256):
        deal = ask_birch(Client("agent"), Client("ash"))
        held = []
        while (client := Client("ash", may_be_refused=True)).greeting.startswith("OK"):
            held.append(client)
        Client("birch").must(f"MATCH {deal}")


# Names of two letters, so that a line can hold as many as possible.
SHORT_NAMES = [a + b for a, b in itertools.product(ascii_lowercase + digits + "_", repeat=2)]
DEEP, SHALLOW, LANGUAGES = SHORT_NAMES[:256], SHORT_NAMES[256:512], SHORT_NAMES[:1300]
LARGEST_AREA = ",".join(DEEP)


# Defines them as deep as can be, under the longest names.
def define_deep_territories(agent):
    parent = "world"
    for depth in range(15):
        name = str(depth).rjust(64, "x")
        agent.must(f"TERRITORY {name} {parent}")
        parent = name
    for name in DEEP:
        agent.must(f"TERRITORY {name} {parent}")


def define_large_catalog(agent):
    define_deep_territories(agent)
    for name in SHALLOW:
        agent.must(f"TERRITORY {name} world")
    for name in LANGUAGES:
        agent.must(f"LANGUAGE {name}")
    for n in range(50):
        agent.must(f"TITLE t{n}")


# Each way to make an offer take up more room, alone and together.
LARGE_RIGHTS = [
    f"{','.join(SHALLOW)} {','.join(LANGUAGES[:1000])}",
    f"world {','.join(LANGUAGES)}",
    f"world all-{'-'.join(LANGUAGES)}",
    f"{','.join(SHALLOW)} all",
    f"{LARGEST_AREA} all",
    f"world-{'-'.join(DEEP[:255])} all",
]


def fill_memory_with_offers():
    for rights in LARGE_RIGHTS:
        with serve(PUBLISHERS, memory="512M") as server:
            agent, ash = Client("agent"), Client("ash")
            deal = ask_birch(agent, ash)
            define_large_catalog(agent)
            agent.close()

            terms = f"exclusive {rights} {YEAR} 1"
            for n in itertools.count():
                start = f"AMEND {deal}" if n % 50 == 0 else f"OFFER t{n % 50} ash"
                if not (reply := ash.ask(f"{start} 1h {terms}")).startswith("OK"):
                    break

            # Ash has run into a limit of its own, and left room for everyone else.
            birch = Client("birch")
            birch.must(f"MATCH {deal}")
            birch.must(f"OFFER t0 birch 1h {terms}")
            assert reply.startswith("ERR limit"), reply
            assert peak_megabytes(server) < 256, f"{rights[:20]} took {peak_megabytes(server)} MB"


# A deal's share of the quota doesn't count its holders' scopes, so it mustn't keep them.
def agree_deals_under_large_scopes():
    holders = [f"p{n}" for n in range(5)]
    with serve(PUBLISHERS + holders, memory="512M") as server:
        agent, ash = Client("agent"), Client("ash")
        agent.must("TITLE dune")
        define_deep_territories(agent)
        agent.must("REFUSAL dune " + " ".join(f"{p}:1h:{LARGEST_AREA}:all" for p in holders))
        for _ in range(300):
            offer = ash.must(f"OFFER dune ash 1h nonexclusive {DEEP[0]} all {YEAR} 1")
            agent.must(f"ACCEPT {offer}")
        assert peak_megabytes(server) < 256, f"it took {peak_megabytes(server)} MB"


# The agency has no quota, and nor is there one for all of the publishers together.
def answer_when_memory_is_full():
    with serve(PUBLISHERS, memory="256M"):
        agent, ash, birch = Client("agent"), Client("ash"), Client("birch")
        agent.must("TITLE dune")
        agent.must("REFUSAL dune birch:1h")
        deals = []
        for year in (2030, 2031):
            terms = f"option:1h world all {year}-01-01 {year}-12-31 1"
            deals.append(agent.must(f"OFFER dune ash 1h {terms}"))
            ash.must(f"ACCEPT {deals[-1]}")

        define_deep_territories(agent)
        for rights in (f"{LARGEST_AREA} all", "world all"):
            while (reply := agent.ask(f"OFFER dune ash 1h exclusive {rights} {YEAR} 1"))[:2] == "OK":
                pass
            assert reply.startswith("ERR down"), reply

        birch.must(f"MATCH {deals[0]}")
        birch.must(f"PASS {deals[1]}")
        ash.must(f"RELEASE {deals[1]}")


def settle_large_deals_when_memory_is_full():
    with serve(PUBLISHERS, memory="512M"):
        agent, ash, birch = Client("agent"), Client("ash"), Client("birch")
        define_large_catalog(agent)
        options = []
        for n, rights in enumerate(LARGE_RIGHTS):
            agent.must(f"REFUSAL t{n} birch:1h")
            options.append(agent.must(f"OFFER t{n} ash 1h option:1h {rights} {YEAR} 1"))
            ash.must(f"ACCEPT {options[-1]}")

        small = agent.must(f"OFFER t9 ash 1h option:1h world all {YEAR} 1")
        ash.must(f"ACCEPT {small}")

        filler = f"OFFER t0 ash 1h exclusive {LARGEST_AREA} all {YEAR} 1"
        while (reply := agent.ask(filler)).startswith("OK"):
            pass
        assert reply.startswith("ERR down"), reply

        for n, (rights, option) in enumerate(zip(LARGE_RIGHTS, options)):
            birch.must(f"MATCH {option}")
            agent.must(f"EXTEND {option} 1d")
            birch.must("ACCEPT " + agent.must(f"OFFER t{n} birch 1h exclusive {rights} {YEAR} 1"))
            birch.must(f"RELEASE {option}")

        # The agency uses up the room that's left, and then small deals still go through.
        filler = f"OFFER t9 ash 1h exclusive {LARGEST_AREA} all {YEAR} 1"
        made = next(n for n in itertools.count() if not agent.ask(filler).startswith("OK"))
        assert made >= 50, made
        agent.must(f"EXTEND {small} 1d")
        ash.must("ACCEPT " + agent.must(f"OFFER t9 ash 1h exclusive world all {YEAR} 1"))


# The timers take a while to work through these, so the command has to end most of them itself.
def match_behind_overdue_options():
    data = tempfile.mkdtemp(dir=".")
    with serve(PUBLISHERS, memory="512M", data=data):
        agent, ash = Client("agent"), Client("ash")
        deal = ask_birch(agent, ash)
        agent.must("REFUSAL dune none")
        define_deep_territories(agent)
        for year in range(2030, 2130):
            terms = f"option:4s {LARGEST_AREA} all {year}-01-01 {year}-12-31 1"
            agent.must(f"ACCEPT {ash.must(f'OFFER dune ash 1h {terms}')}")

    time.sleep(4)
    with serve(PUBLISHERS, memory="512M", data=data):
        Client("birch").must(f"MATCH {deal}")


for check in (
    take_every_connection,
    fill_memory_with_offers,
    agree_deals_under_large_scopes,
    answer_when_memory_is_full,
    settle_large_deals_when_memory_is_full,
    match_behind_overdue_options,
):
    start = time.monotonic()
    check()
    print(f"{check.__name__}: {time.monotonic() - start:.1f} s")
