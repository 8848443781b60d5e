#!/usr/bin/env python3
# Has a buyer use up all that it can of the built server, while a holder's time to match is running.
import time
from harness import YEAR, Client, serve

PUBLISHERS = ["ash", "birch"]


# Has Ash agree a deal that's put to Birch, and returns its id.
def ask_birch(agent, ash):
    agent.must("TITLE dune")
    agent.must("REFUSAL dune birch:1h")
    deal = agent.must(f"OFFER dune ash 1h exclusive world all {YEAR} 1")
    ash.must(f"ACCEPT {deal}")
    return deal


def take_every_connection():
    with serve(PUBLISHERS, max_files=256):
        deal = ask_birch(Client("agent"), Client("ash"))
        held = []
        while (client := Client("ash", may_be_refused=True)).greeting.startswith("OK"):
            held.append(client)
        Client("birch").must(f"MATCH {deal}")


def fill_memory_with_offers():
    with serve(PUBLISHERS, memory="512M"):
        agent, ash = Client("agent"), Client("ash")
        deal = ask_birch(agent, ash)
        for line in ["LANGUAGE en", "TERRITORY uk world"] + [f"TITLE t{n}" for n in range(10)]:
            agent.must(line)
        agent.close()

        terms = f"exclusive {','.join(['uk'] * 256)} {','.join(['en'] * 1000)} {YEAR} 1"
        for n in range(10_000):
            if not ash.ask(f"OFFER t{n % 10} ash 1h {terms}").startswith("OK"):
                break

        birch = Client("birch")
        birch.must(f"MATCH {deal}")
        birch.must(f"OFFER t0 birch 1h {terms}")


for check in (take_every_connection, fill_memory_with_offers):
    start = time.monotonic()
    check()
    print(f"{check.__name__}: {time.monotonic() - start:.1f} s")
