#!/usr/bin/env python3
# Has rivals fill the built server's memory, while an option's time is running.
import itertools, tempfile, time
from datetime import datetime, timedelta
from harness import Client, serve

RIVALS = ["ash", "birch", "cedar"]
PUBLISHERS = RIVALS + ["dale", "elm"]
REST = "2028-01-01 2032-12-31 900"
DOWN = "ERR down nothing was saved, so try again later"


def define_catalog(agent):
    for line in ["TITLE dune", "LANGUAGE en", "LANGUAGE fr"]:
        agent.must(line)
    for nesting in ["europe world", "usa world", "uk europe", "scotland uk"]:
        agent.must(f"TERRITORY {nesting}")


def fill_memory(agent):
    languages = [str(n).rjust(64, "x") for n in range(60)]
    for line in [f"LANGUAGE {name}" for name in languages] + [f"TITLE t{n}" for n in range(50)]:
        agent.must(line)

    rights = f"usa {','.join(languages)} {REST}"
    rivals = {name: Client(name) for name in RIVALS}
    terms = f"option:1h usa {','.join(languages[:8])} {REST}"
    options = [rivals["ash"].must(f"OFFER t{n % 50} ash 1h {terms}") for n in range(1500)]
    for option in options:
        agent.must(f"ACCEPT {option}")

    for n, name in enumerate(itertools.cycle(RIVALS)):
        reply = rivals[name].ask(f"OFFER t{n % 50} {name} 1h exclusive {rights}")
        if not reply.startswith("OK"):
            break
        if n % 100 == 0:
            agent.listing("TITLES")  # A client that doesn't read its notices is cut off.
    assert reply == DOWN, reply

    # Just at its limit, the server keeps finding a little room. These notices take it well past.
    for option in options:
        rivals["ash"].must(f"RELEASE {option}")


def deadline(deal_line):
    return datetime.fromisoformat(deal_line.split()[4].rstrip("Z"))


def use_and_extend_an_option():
    data = tempfile.mkdtemp(dir=".")
    with serve(PUBLISHERS, memory="512M", data=data, ends_by_kill=True):
        agent, dale = Client("agent"), Client("dale")
        define_catalog(agent)
        for wanted in ("option:1h uk en,fr", "exclusive uk en", "exclusive usa en"):
            dale.must(f"OFFER dune dale 1h {wanted} {REST}")
        agent.must("ACCEPT 1")
        first_deadline = deadline(dale.listing("DEALS")[0])

        fill_memory(agent)
        agent.must("EXTEND 1 7d")
        agent.must("ACCEPT 2")
        assert agent.ask("ACCEPT 3") == DOWN
        offer = agent.must(f"OFFER dune dale 1h exclusive uk fr {REST}")
        Client("dale").must(f"ACCEPT {offer}")

    with serve(PUBLISHERS, memory="512M", data=data):
        option, *grants = Client("dale").listing("DEALS")
        assert deadline(option) == first_deadline + timedelta(days=7)
        assert grants == [
            f"deal 2 granted dale - dune exclusive uk en {REST}\n",
            f"deal {offer} granted dale - dune exclusive uk fr {REST}\n",
        ]


for check in (use_and_extend_an_option,):
    start = time.monotonic()
    check()
    print(f"{check.__name__}: {time.monotonic() - start:.1f} s")
