#!/usr/bin/env python3
# Has rivals fill the built server's memory, while an option's time is running.
import itertools, tempfile, time
from datetime import datetime, timedelta
from harness import Client, serve

RIVALS = ["ash", "birch", "cedar"]
PUBLISHERS = RIVALS + ["dale", "elm"]
REST = "2028-01-01 2032-12-31 900"
DOWN = "ERR down nothing was saved, so try again later"


def define_catalog(agent):
    for line in ["TITLE dune", "LANGUAGE en", "LANGUAGE fr"]:
        agent.must(line)
    for nesting in ["europe world", "usa world", "uk europe", "scotland uk"]:
        agent.must(f"TERRITORY {nesting}")


def fill_memory(agent):
    languages = [str(n).rjust(64, "x") for n in range(60)]
    for line in [f"LANGUAGE {name}" for name in languages] + [f"TITLE t{n}" for n in range(50)]:
        agent.must(line)

    rights = f"usa {','.join(languages)} {REST}"
    rivals = {name: Client(name) for name in RIVALS}
    for n, name in enumerate(itertools.cycle(RIVALS)):
        reply = rivals[name].ask(f"OFFER t{n % 50} {name} 1h exclusive {rights}")
        if not reply.startswith("OK"):
            break
        if n % 100 == 0:
            agent.listing("TITLES")  # A client that doesn't read its notices is cut off.
    assert reply == DOWN, reply


def deadline(deal_line):
    return datetime.fromisoformat(deal_line.split()[4].rstrip("Z"))


def use_and_extend_an_option():
    data = tempfile.mkdtemp(dir=".")
    with serve(PUBLISHERS, memory="512M", data=data, ends_by_kill=True):
        agent, dale = Client("agent"), Client("dale")
        define_catalog(agent)
        for wanted in ("option:1h uk en,fr", "exclusive uk en", "exclusive usa en"):
            dale.must(f"OFFER dune dale 1h {wanted} {REST}")
        agent.must("ACCEPT 1")
        first_deadline = deadline(dale.listing("DEALS")[0])

        fill_memory(agent)
        agent.must("EXTEND 1 7d")
        agent.must("ACCEPT 2")
        assert agent.ask("ACCEPT 3") == DOWN
        offer = agent.must(f"OFFER dune dale 1h exclusive uk fr {REST}")
        Client("dale").must(f"ACCEPT {offer}")
        time.sleep(3)  # The server frees its buffers.
        assert agent.ask("ACCEPT 3") == DOWN

    with serve(PUBLISHERS, memory="512M", data=data):
        option, *grants = Client("dale").listing("DEALS")
        assert deadline(option) == first_deadline + timedelta(days=7)
        assert grants == [
            f"deal 2 granted dale - dune exclusive uk en {REST}\n",
            f"deal {offer} granted dale - dune exclusive uk fr {REST}\n",
        ]


# Whether each lies inside one of the options that `prepare_title` agrees.
WANTED = {
    f"uk en,fr {REST}": True,
    f"uk-scotland,scotland fr {REST}": True,
    "scotland en 2032-12-31 2032-12-31 1": True,
    f"usa all-en-fr {REST}": True,
    f"uk,usa en {REST}": False,
    f"europe en {REST}": False,
    f"europe-uk en {REST}": False,
    f"uk all {REST}": False,
    "uk en 2028-01-01 2033-01-01 900": False,
}


# Leaves Dale with two live options on a new title, or else as `standing` says. Returns their ids.
def prepare_title(clients, title, standing):
    agent = clients["agent"]
    agent.must(f"TITLE {title}")
    if standing == "matched":
        agent.must(f"REFUSAL {title} dale:1h")
    buyer = "elm" if standing in ("matched", "rivals") else "dale"
    period = "1s" if standing == "lapsed" else "1h"
    options = []
    for rights in ("uk en,fr", "usa all-fr"):
        options.append(agent.must(f"OFFER {title} {buyer} 1h option:{period} {rights} {REST}"))
        clients[buyer].must(f"ACCEPT {options[-1]}")
        if verb := {"matched": "MATCH", "released": "RELEASE"}.get(standing):
            clients["dale"].must(f"{verb} {options[-1]}")
    if standing == "behind_holder":
        agent.must(f"REFUSAL {title} elm:1h")
    return options


# Returns the writes to try, each with its sender and whether it has to work with memory full.
def prepare_writes(clients):
    definitions = ["TITLE emma", "LANGUAGE de", "TERRITORY wales uk", "REFUSAL dune elm:1h"]
    writes = [("agent", line, False) for line in definitions]
    cases = itertools.product(
        ["live", "matched", "behind_holder", "lapsed", "released", "rivals"],
        ["exclusive", "nonexclusive", "option:1d"],
        WANTED,
        [("agent", "dale"), ("dale", "agent")],
    )
    for n, (standing, kind, wanted, (sender, recipient)) in enumerate(cases):
        options = prepare_title(clients, f"case{n}", standing)
        is_live = standing in ("live", "matched", "behind_holder")
        uses_option = is_live and kind != "option:1d" and WANTED[wanted]
        line = f"OFFER case{n} dale 1h {kind} {wanted}"
        first, second, third = (clients[sender].must(line) for _ in range(3))
        writes += [
            ("agent", f"EXTEND {options[0]} 1d", True),
            (sender, line, uses_option and sender == "agent"),
            (sender, f"OFFER dune dale 1h {kind} {wanted}", False),
            (sender, f"ACCEPT {first}", uses_option),
            (recipient, f"ACCEPT {first}", uses_option),
            (recipient, f"ACCEPT {second}", uses_option),
            (recipient, f"COUNTER {third} 1h {kind} {wanted}", False),
        ]
        if uses_option:
            writes.append((recipient, f"AMEND {first} 1h {kind} {wanted}", False))
    return writes


def try_writes(is_full):
    with serve(PUBLISHERS, memory="256M"):
        clients = {name: Client(name) for name in ("agent", "dale", "elm")}
        define_catalog(clients["agent"])
        writes = prepare_writes(clients)
        time.sleep(1)  # The shortest options lapse.
        if is_full:
            fill_memory(clients["agent"])

        # A new offer's id is left out, since it depends on how many others were saved.
        replies = [clients[name].ask(line) for name, line, _ in writes]
        return writes, ["OK" if reply.startswith("OK") else reply for reply in replies]


# What an option needs gets the reply that it would if there were room, and nothing else is saved.
def compare_with_a_server_that_has_room():
    _, usual_replies = try_writes(is_full=False)
    for (name, line, must_work), reply, usual in zip(*try_writes(is_full=True), usual_replies):
        if must_work:
            assert reply == usual, (name, line, reply, usual)
        elif usual == "OK":
            assert reply == DOWN, (name, line, reply)
        else:
            assert reply.startswith("ERR"), (name, line, reply)


for check in (use_and_extend_an_option, compare_with_a_server_that_has_room):
    start = time.monotonic()
    check()
    print(f"{check.__name__}: {time.monotonic() - start:.1f} s")
