#!/usr/bin/env python3
# Runs the built server with many buyers at once, a crowded title, and the largest requests.
from harness import YEAR, Client, run_checks, serve
from setups import define, define_deep_territories

BUYERS = [f"p{n}" for n in range(200)]

# These are defined before any check, at the greatest depth and under the longest names.
PLACES = [f"t{n}" for n in range(512)]
WEST, EAST = ",".join(PLACES[:256]), ",".join(PLACES[256:])


def world_without(holes):
    return "-".join(["world"] + PLACES[:holes])


def race_for_one_title(agent):
    agent.must("TITLE raced")
    offers = [agent.must(f"OFFER raced {name} 1h exclusive world all {YEAR} 1") for name in BUYERS]
    buyers = [Client(name) for name in BUYERS]
    for buyer, offer in zip(buyers, offers):
        buyer.send(f"ACCEPT {offer}")
    replies = [buyer.reply() for buyer in buyers]
    assert replies.count("OK") == 1
    assert sum(reply.startswith("ERR conflict") for reply in replies) == len(BUYERS) - 1


def ask_a_long_line_of_holders(agent):
    agent.must("TITLE wanted")
    agent.must("REFUSAL wanted " + " ".join(f"{name}:1h" for name in BUYERS[1:]))
    deal = agent.must(f"OFFER wanted p0 1h exclusive world all {YEAR} 1")
    buyer = Client("p0")
    buyer.must(f"ACCEPT {deal}")
    for name in BUYERS[1:]:
        Client(name).must(f"PASS {deal}")
    assert buyer.listing("DEALS")[-1].startswith(f"deal {deal} granted p0")


def crowd_a_title(agent):
    agent.must("TITLE crowded")
    buyer = Client("p1")
    for year in range(2000, 3000):
        offer = buyer.must(f"OFFER crowded p1 1h exclusive world all {year}-01-01 {year}-12-31 1")
        agent.must(f"ACCEPT {offer}")
    assert buyer.ask(f"OFFER crowded p1 1h exclusive world all {YEAR} 1").startswith("ERR limit")


# Returns the ids of a page of offers that each name the most territories.
def make_the_largest_offers(buyer, title):
    offer = f"OFFER {title} {buyer.name} 1h nonexclusive {WEST} all {YEAR} 1"
    return [buyer.must(offer) for _ in range(100)]


def use_the_largest_terms(agent):
    agent.must("TITLE large")
    buyer = Client("p2")
    offers = make_the_largest_offers(buyer, "large")
    assert len(agent.listing(f"OFFERS {int(offers[0]) - 1}")) == 100
    for offer in offers:
        agent.must(f"ACCEPT {offer}")
    assert len(agent.listing(f"DEALS {int(offers[0]) - 1}")) == 100

    # This misses every one of those, so all of their territories have to be compared.
    agent.must("ACCEPT " + buyer.must(f"OFFER large p2 1h exclusive {EAST} all {YEAR} 1"))


# One buyer has many options, each with as many holes as it may have.
def compare_with_the_largest_options(agent):
    agent.must("TITLE optioned")
    buyer = Client("p3")

    def agree(kind, holes):
        offer = agent.must(f"OFFER optioned p3 1h {kind} {world_without(holes)} all {YEAR} 1")
        return buyer.ask(f"ACCEPT {offer}")

    for _ in range(100):
        assert agree("option:1d", 255) == "OK"
    agent.must("REFUSAL optioned p4:1h")

    # This reaches beyond every option, but only at the last hole.
    assert "reaches beyond" in agree("exclusive", 254)
    assert "would renew it" in agree("option:1d", 255)
    assert agree("exclusive", 255) == "OK"

    holder = Client("p4")
    deal = holder.listing("DEALS")[-1].split()[1]
    rejection = f"ERR conflict deal {deal} was agreed under its buyer's option"
    assert holder.ask(f"MATCH {deal}") == rejection


# The scopes fill a line with territories, and each deal asks every one of their holders.
def ask_holders_with_the_largest_scopes(agent):
    agent.must("TITLE scoped")
    agent.must("LANGUAGE en")
    buyer = Client("p5")

    def agree(holes):
        terms = f"nonexclusive {world_without(holes)} all-en {YEAR} 1"
        offer = agent.must(f"OFFER scoped p5 1h {terms}")
        return buyer.ask(f"ACCEPT {offer}")

    areas = [world_without(holes) for holes in (120, 253, 254, 255)]
    holders = [f"p{n}:1d:{area}:all-en" for n, area in enumerate(areas)]
    agent.must("REFUSAL scoped " + " ".join(holders))
    assert [line.strip() for line in agent.listing("HOLDERS scoped")] == holders
    for _ in range(100):
        assert agree(255) == "OK"

    # This crosses just the last scope, and only at its last hole.
    assert f"partly inside a first refusal on {areas[-1]} all-en;" in agree(254)


# The option has as many territories as it may, and the scopes leave out every one of them. Its
# title is crowded with the largest deals too.
def extend_the_largest_option(agent):
    agent.must("TITLE extended")
    buyer = Client("p6")
    for offer in make_the_largest_offers(buyer, "extended"):
        agent.must(f"ACCEPT {offer}")

    define(agent, "TERRITORY", ["iberia world", "spain iberia", "portugal iberia"])
    terms = f"option:1d {','.join(PLACES[:254])},spain,portugal all 2040-01-01 2040-12-31 1"
    deal = buyer.must(f"OFFER extended p6 1h {terms}")
    agent.must(f"ACCEPT {deal}")

    holders = " ".join(f"p{n}:1d:{world_without(254)}-iberia:all" for n in range(3))
    agent.must(f"REFUSAL extended {holders} p3:1d:portugal:all")
    assert "would skip a holder" in agent.ask(f"EXTEND {deal} 1d")

    agent.must(f"REFUSAL extended {holders}")
    for days in [365] * 99 + [364]:
        agent.must(f"EXTEND {deal} {days}d")
    assert agent.ask(f"EXTEND {deal} 1d").startswith("ERR limit")


# This comes last, to replay the notices of all the other checks.
def replay_every_notice(agent):
    newcomer = Client("agent")
    for client in (agent, newcomer):
        client.listing("TITLES")
    assert newcomer.notices == agent.notices > 3000


with serve(BUYERS):
    agent = Client("agent")
    define_deep_territories(agent, PLACES)
    run_checks([
        race_for_one_title,
        ask_a_long_line_of_holders,
        crowd_a_title,
        use_the_largest_terms,
        compare_with_the_largest_options,
        ask_holders_with_the_largest_scopes,
        extend_the_largest_option,
        replay_every_notice,
    ], agent)
