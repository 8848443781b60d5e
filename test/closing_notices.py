#!/usr/bin/env python3
# Has rivals fill the built server's memory with offers and deals, and then end them all. Those
# notices are saved however full memory is, but mustn't take the room that an option needs.
import contextlib, time
from harness import YEAR, Client, run_checks, serve
from setups import LONG_LANGUAGES, TITLES, define, fill_memory

RIVALS = ["ash", "birch", "cedar"] + [f"p{n}" for n in range(50)]
LONG_RIGHTS = f"world {','.join(LONG_LANGUAGES)}"


# Dale's option has to be usable after whatever the rivals do inside this.
@contextlib.contextmanager
def beside_an_option():
    with serve(RIVALS + ["dale"], memory="32M", ends_by_kill=True):
        agent, dale = Client("agent"), Client("dale")
        define(agent, "TITLE", ["dune"] + TITLES)
        define(agent, "LANGUAGE", LONG_LANGUAGES)
        wanted = f"{LONG_RIGHTS} {YEAR} 1"
        dale.must("ACCEPT " + agent.must(f"OFFER dune dale 1h option:1h {wanted}"))

        yield agent, {name: Client(name) for name in RIVALS}
        agent.must("EXTEND 1 7d")
        dale.must("ACCEPT " + agent.must(f"OFFER dune dale 1h exclusive {wanted}"))


def let_offers_expire():
    with beside_an_option() as (agent, rivals):
        end = time.monotonic() + 8

        def offer_together(n):
            period = max(round(end - time.monotonic()), 1)
            for name, rival in rivals.items():
                rival.send(f"OFFER t{n % 50} {name} {period}s exclusive world all {YEAR} 1")
            return [rival.reply() for rival in rivals.values()]

        fill_memory(agent, offer_together)
        while agent.listing("OFFERS"):
            time.sleep(0.2)


# Fills memory with Ash's options, and returns their ids.
def agree_until_full(agent, ash):
    offers = []

    def agree(n):
        terms = f"option:1h {LONG_RIGHTS} {2000 + n}-01-01 {2000 + n}-12-31 1"
        reply = ash.ask(f"OFFER t{n % 50} ash 1h {terms}")
        if not reply.startswith("OK"):
            return [reply]
        offers.append(reply[3:])
        return [agent.ask(f"ACCEPT {offers[-1]}")]

    agreed = fill_memory(agent, agree)
    assert agreed > 100
    return offers[:agreed]


def release_options():
    with beside_an_option() as (agent, rivals):
        for deal in agree_until_full(agent, rivals["ash"]):
            rivals["ash"].must(f"RELEASE {deal}")


def pass_deals_along():
    with beside_an_option() as (agent, rivals):
        for title in TITLES:
            agent.must(f"REFUSAL {title} birch:1h cedar:1h")
        for deal in agree_until_full(agent, rivals["ash"]):
            for name, verb in (("birch", "PASS"), ("cedar", "MATCH"), ("cedar", "RELEASE")):
                rivals[name].must(f"{verb} {deal}")


run_checks([let_offers_expire, release_options, pass_deals_along])
