#!/usr/bin/env python3
# Checks that the quota leaves room for a very large publisher's ordinary offers, and still ends.
# It takes about a minute. Set PROGRAM and PORT, and run it in an empty folder.
import itertools, os, sys

sys.path.append(os.path.join(os.path.dirname(__file__), "../test"))
from harness import YEAR, Client, peak_megabytes, serve

with serve(["ash"], memory="512M") as server:
    agent = Client("agent")
    for line in ["LANGUAGE en", "LANGUAGE fr", "TERRITORY europe world", "TERRITORY usa world",
                 "TERRITORY france europe"] + [f"TITLE t{n}" for n in range(1000)]:
        agent.must(line)
    agent.close()

    ash = Client("ash")
    for made in itertools.count():
        reply = ash.ask(f"OFFER t{made % 1000} ash 30d exclusive europe-france,usa en,fr {YEAR} 1")
        if not reply.startswith("OK"):
            break
        assert made < 100_000, "nothing stops a publisher from offering"

    assert reply.startswith("ERR limit"), reply
    assert made >= 60_000, made
    assert peak_megabytes(server) < 256
