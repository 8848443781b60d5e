#!/usr/bin/env python3
# Fills the built server's memory, while a holder's time or an option's is running.
import itertools, tempfile, time
from datetime import datetime, timedelta
from harness import YEAR, Client, run_checks, serve
from setups import (
    DOWN, LARGE_RIGHTS, LARGEST_AREA, LONG_LANGUAGES, TITLES, define, define_deep_territories,
    define_large_catalog, fill_memory,
)

RIVALS = ["ash", "birch", "cedar"]
PUBLISHERS = RIVALS + ["dale", "elm"]
REST = "2028-01-01 2032-12-31 900"


def define_catalog(agent):
    agent.must("TITLE dune")
    define(agent, "LANGUAGE", ["en", "fr"])
    define(agent, "TERRITORY", ["europe world", "usa world", "uk europe", "scotland uk"])


# No one publisher's quota is enough, so they take turns.
def have_rivals_fill_memory(agent):
    define(agent, "LANGUAGE", LONG_LANGUAGES)
    define(agent, "TITLE", TITLES)
    rivals = [Client(name) for name in RIVALS]
    terms = f"exclusive usa {','.join(LONG_LANGUAGES)} {REST}"

    def offer(n):
        rival = rivals[n % len(rivals)]
        return [rival.ask(f"OFFER t{n % 50} {rival.name} 1h {terms}")]

    fill_memory(agent, offer)


# The agency has no quota. Returns how many offers it made.
def have_agency_fill_memory(agent, title, rights):
    offer = f"OFFER {title} ash 1h exclusive {rights} {YEAR} 1"
    return fill_memory(agent, lambda _: [agent.ask(offer)])


def answer_as_a_holder():
    with serve(PUBLISHERS, memory="256M"):
        agent, ash, birch = Client("agent"), Client("ash"), Client("birch")
        agent.must("TITLE dune")
        agent.must("REFUSAL dune birch:1h")
        deals = []
        for year in (2030, 2031):
            terms = f"option:1h world all {year}-01-01 {year}-12-31 1"
            deals.append(agent.must(f"OFFER dune ash 1h {terms}"))
            ash.must(f"ACCEPT {deals[-1]}")

        define_deep_territories(agent)
        for rights in (f"{LARGEST_AREA} all", "world all"):
            have_agency_fill_memory(agent, "dune", rights)

        birch.must(f"MATCH {deals[0]}")
        birch.must(f"PASS {deals[1]}")
        ash.must(f"RELEASE {deals[1]}")


def settle_large_deals():
    with serve(PUBLISHERS, memory="512M"):
        agent, ash, birch = Client("agent"), Client("ash"), Client("birch")
        define_large_catalog(agent)
        options = []
        for n, rights in enumerate(LARGE_RIGHTS):
            agent.must(f"REFUSAL t{n} birch:1h")
            options.append(agent.must(f"OFFER t{n} ash 1h option:1h {rights} {YEAR} 1"))
            ash.must(f"ACCEPT {options[-1]}")

        small = agent.must(f"OFFER t9 ash 1h option:1h world all {YEAR} 1")
        ash.must(f"ACCEPT {small}")

        have_agency_fill_memory(agent, "t0", f"{LARGEST_AREA} all")
        for n, (rights, option) in enumerate(zip(LARGE_RIGHTS, options)):
            birch.must(f"MATCH {option}")
            agent.must(f"EXTEND {option} 1d")
            birch.must("ACCEPT " + agent.must(f"OFFER t{n} birch 1h exclusive {rights} {YEAR} 1"))
            birch.must(f"RELEASE {option}")

        # The agency uses up the room that's left, and then small deals still go through.
        made = have_agency_fill_memory(agent, "t9", f"{LARGEST_AREA} all")
        assert made >= 50, made
        agent.must(f"EXTEND {small} 1d")
        ash.must("ACCEPT " + agent.must(f"OFFER t9 ash 1h exclusive world all {YEAR} 1"))


def deadline(deal_line):
    return datetime.fromisoformat(deal_line.split()[4].rstrip("Z"))


def use_and_extend_an_option():
    data = tempfile.mkdtemp(dir=".")
    with serve(PUBLISHERS, memory="512M", data=data, ends_by_kill=True):
        agent, dale = Client("agent"), Client("dale")
        define_catalog(agent)
        for wanted in ("option:1h uk en,fr", "exclusive uk en", "exclusive usa en"):
            dale.must(f"OFFER dune dale 1h {wanted} {REST}")
        agent.must("ACCEPT 1")
        first_deadline = deadline(dale.listing("DEALS")[0])

        have_rivals_fill_memory(agent)
        agent.must("EXTEND 1 7d")
        agent.must("ACCEPT 2")
        assert agent.ask("ACCEPT 3") == DOWN
        offer = agent.must(f"OFFER dune dale 1h exclusive uk fr {REST}")
        Client("dale").must(f"ACCEPT {offer}")
        time.sleep(3)  # The server frees its buffers.
        assert agent.ask("ACCEPT 3") == DOWN

    with serve(PUBLISHERS, memory="512M", data=data):
        option, *grants = Client("dale").listing("DEALS")
        assert deadline(option) == first_deadline + timedelta(days=7)
        assert grants == [
            f"deal 2 granted dale - dune exclusive uk en {REST}\n",
            f"deal {offer} granted dale - dune exclusive uk fr {REST}\n",
        ]


# Whether each lies inside one of the options that `prepare_title` agrees.
WANTED = {
    f"uk en,fr {REST}": True,
    f"uk-scotland,scotland fr {REST}": True,
    "scotland en 2032-12-31 2032-12-31 1": True,
    f"usa all-en-fr {REST}": True,
    f"uk,usa en {REST}": False,
    f"europe en {REST}": False,
    f"europe-uk en {REST}": False,
    f"uk all {REST}": False,
    "uk en 2028-01-01 2033-01-01 900": False,
}


# Leaves Dale with two live options on a new title, or else as `standing` says. Returns their ids.
def prepare_title(clients, title, standing):
    agent = clients["agent"]
    agent.must(f"TITLE {title}")
    if standing == "matched":
        agent.must(f"REFUSAL {title} dale:1h")
    buyer = "elm" if standing in ("matched", "rivals") else "dale"
    period = "1s" if standing == "lapsed" else "1h"
    options = []
    for rights in ("uk en,fr", "usa all-fr"):
        options.append(agent.must(f"OFFER {title} {buyer} 1h option:{period} {rights} {REST}"))
        clients[buyer].must(f"ACCEPT {options[-1]}")
        if verb := {"matched": "MATCH", "released": "RELEASE"}.get(standing):
            clients["dale"].must(f"{verb} {options[-1]}")
    if standing == "behind_holder":
        agent.must(f"REFUSAL {title} elm:1h")
    return options


# Returns the writes to try, each with its sender and whether it has to work with memory full.
def prepare_writes(clients):
    definitions = ["TITLE emma", "LANGUAGE de", "TERRITORY wales uk", "REFUSAL dune elm:1h"]
    writes = [("agent", line, False) for line in definitions]
    cases = itertools.product(
        ["live", "matched", "behind_holder", "lapsed", "released", "rivals"],
        ["exclusive", "nonexclusive", "option:1d"],
        WANTED,
        [("agent", "dale"), ("dale", "agent")],
    )
    for n, (standing, kind, wanted, (sender, recipient)) in enumerate(cases):
        options = prepare_title(clients, f"case{n}", standing)
        is_live = standing in ("live", "matched", "behind_holder")
        uses_option = is_live and kind != "option:1d" and WANTED[wanted]
        line = f"OFFER case{n} dale 1h {kind} {wanted}"
        first, second, third = (clients[sender].must(line) for _ in range(3))
        writes += [
            ("agent", f"EXTEND {options[0]} 1d", True),
            (sender, line, uses_option and sender == "agent"),
            (sender, f"OFFER dune dale 1h {kind} {wanted}", False),
            (sender, f"ACCEPT {first}", uses_option),
            (recipient, f"ACCEPT {first}", uses_option),
            (recipient, f"ACCEPT {second}", uses_option),
            (recipient, f"COUNTER {third} 1h {kind} {wanted}", False),
        ]
        if uses_option:
            writes.append((recipient, f"AMEND {first} 1h {kind} {wanted}", False))
    return writes


def try_writes(is_full):
    with serve(PUBLISHERS, memory="256M"):
        clients = {name: Client(name) for name in ("agent", "dale", "elm")}
        define_catalog(clients["agent"])
        writes = prepare_writes(clients)
        time.sleep(1)  # The shortest options lapse.
        if is_full:
            have_rivals_fill_memory(clients["agent"])

        # A new offer's id is left out, since it depends on how many others were saved.
        replies = [clients[name].ask(line) for name, line, _ in writes]
        return writes, ["OK" if reply.startswith("OK") else reply for reply in replies]


# What an option needs gets the reply that it would if there were room, and nothing else is saved.
def compare_with_a_server_that_has_room():
    _, usual_replies = try_writes(is_full=False)
    for (name, line, must_work), reply, usual in zip(*try_writes(is_full=True), usual_replies):
        if must_work:
            assert reply == usual, (name, line, reply, usual)
        elif usual == "OK":
            assert reply == DOWN, (name, line, reply)
        else:
            assert reply.startswith("ERR"), (name, line, reply)


run_checks([
    answer_as_a_holder,
    settle_large_deals,
    use_and_extend_an_option,
    compare_with_a_server_that_has_room,
])
