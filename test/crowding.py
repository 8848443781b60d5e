#!/usr/bin/env python3
# Has a buyer use up all that it can of the built server, while a holder's time to match is running.
import time
from harness import YEAR, Client, serve

PUBLISHERS = ["ash", "birch"]


# Has Ash agree a deal that's put to Birch, and returns its id.
def ask_birch(agent, ash):
    agent.must("TITLE dune")
    agent.must("REFUSAL dune birch:1h")
    deal = agent.must(f"OFFER dune ash 1h exclusive world all {YEAR} 1")
    ash.must(f"ACCEPT {deal}")
    return deal


def take_every_connection():
    with serve(PUBLISHERS, max_files=256):
        deal = ask_birch(Client("agent"), Client("ash"))
        held = []
        while (client := Client("ash", may_be_refused=True)).greeting.startswith("OK"):
            held.append(client)
        Client("birch").must(f"MATCH {deal}")


for check in (take_every_connection,):
    start = time.monotonic()
    check()
    print(f"{check.__name__}: {time.monotonic() - start:.1f} s")
