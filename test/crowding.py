#!/usr/bin/env python3
# Has one publisher use up all that it can of the built server, while a holder's time is running.
import itertools, tempfile, time
from harness import YEAR, Client, peak_megabytes, run_checks, serve
from setups import (
    DEEP, LARGE_RIGHTS, LARGEST_AREA, ask_birch, define_deep_territories, define_large_catalog,
)

PUBLISHERS = ["ash", "birch"]


def take_every_connection():
    with serve(PUBLISHERS, max_files=256):
        deal = ask_birch(Client("agent"), Client("ash"))
        held = []
        while (client := Client("ash", may_be_refused=True)).greeting.startswith("OK"):
            held.append(client)
        Client("birch").must(f"MATCH {deal}")


def use_up_a_quota():
    for rights in LARGE_RIGHTS:
        with serve(PUBLISHERS, memory="512M") as server:
            agent, ash = Client("agent"), Client("ash")
            deal = ask_birch(agent, ash)
            define_large_catalog(agent)
            agent.close()

            terms = f"exclusive {rights} {YEAR} 1"
            for n in itertools.count():
                start = f"AMEND {deal}" if n % 50 == 0 else f"OFFER t{n % 50} ash"
                if not (reply := ash.ask(f"{start} 1h {terms}")).startswith("OK"):
                    break

            # Ash has run into a limit of its own, and left room for everyone else.
            birch = Client("birch")
            birch.must(f"MATCH {deal}")
            birch.must(f"OFFER t0 birch 1h {terms}")
            assert reply.startswith("ERR limit"), reply
            assert peak_megabytes(server) < 256, f"{rights[:20]} took {peak_megabytes(server)} MB"


# A deal's share of the quota doesn't count its holders' scopes, so it mustn't keep them.
def agree_deals_under_large_scopes():
    holders = [f"p{n}" for n in range(5)]
    with serve(PUBLISHERS + holders, memory="512M") as server:
        agent, ash = Client("agent"), Client("ash")
        agent.must("TITLE dune")
        define_deep_territories(agent)
        agent.must("REFUSAL dune " + " ".join(f"{p}:1h:{LARGEST_AREA}:all" for p in holders))
        for _ in range(300):
            offer = ash.must(f"OFFER dune ash 1h nonexclusive {DEEP[0]} all {YEAR} 1")
            agent.must(f"ACCEPT {offer}")
        assert peak_megabytes(server) < 256, f"it took {peak_megabytes(server)} MB"


# The timers take a while to work through these, so the command has to end most of them itself.
def match_behind_overdue_options():
    data = tempfile.mkdtemp(dir=".")
    with serve(PUBLISHERS, memory="512M", data=data):
        agent, ash = Client("agent"), Client("ash")
        deal = ask_birch(agent, ash)
        agent.must("REFUSAL dune none")
        define_deep_territories(agent)
        for year in range(2030, 2130):
            terms = f"option:4s {LARGEST_AREA} all {year}-01-01 {year}-12-31 1"
            agent.must(f"ACCEPT {ash.must(f'OFFER dune ash 1h {terms}')}")

    time.sleep(4)
    with serve(PUBLISHERS, memory="512M", data=data):
        Client("birch").must(f"MATCH {deal}")


run_checks([
    take_every_connection,
    use_up_a_quota,
    agree_deals_under_large_scopes,
    match_behind_overdue_options,
])
