#!/usr/bin/env python3
# Has rivals fill the built server's memory with offers and deals, and then end them all. Those
# notices are saved however full memory is, but mustn't take the room that an option needs.
import itertools, time
from harness import YEAR, Client, serve

RIVALS = ["ash", "birch", "cedar"] + [f"p{n}" for n in range(50)]
LANGUAGES = [str(n).rjust(64, "x") for n in range(60)]
LARGE_RIGHTS = f"world {','.join(LANGUAGES)}"
DOWN = "ERR down nothing was saved, so try again later"


def let_offers_expire(agent, rivals):
    end = time.monotonic() + 8
    for n in itertools.count():
        period = max(round(end - time.monotonic()), 1)
        for name, rival in rivals.items():
            rival.send(f"OFFER t{n % 50} {name} {period}s exclusive world all {YEAR} 1")
        if DOWN in [rival.reply() for rival in rivals.values()]:
            break
        agent.listing("TITLES")  # A client that doesn't read its notices is cut off.

    while agent.listing("OFFERS"):
        time.sleep(0.2)


def agree_until_full(agent, ash):
    deals = []
    for year in itertools.count(2000):
        terms = f"option:1h {LARGE_RIGHTS} {year}-01-01 {year}-12-31 1"
        reply = ash.ask(f"OFFER t{year % 50} ash 1h {terms}")
        if reply == DOWN or agent.ask(f"ACCEPT {reply[3:]}") == DOWN:
            assert len(deals) > 100
            return deals
        deals.append(reply[3:])


def release_options(agent, rivals):
    for deal in agree_until_full(agent, rivals["ash"]):
        rivals["ash"].must(f"RELEASE {deal}")


def pass_deals_along(agent, rivals):
    for n in range(50):
        agent.must(f"REFUSAL t{n} birch:1h cedar:1h")
    for deal in agree_until_full(agent, rivals["ash"]):
        for name, verb in (("birch", "PASS"), ("cedar", "MATCH"), ("cedar", "RELEASE")):
            rivals[name].must(f"{verb} {deal}")


for fill_and_end in (let_offers_expire, release_options, pass_deals_along):
    start = time.monotonic()
    with serve(RIVALS + ["dale"], memory="32M", ends_by_kill=True):
        agent, dale = Client("agent"), Client("dale")
        for title in ["dune"] + [f"t{n}" for n in range(50)]:
            agent.must(f"TITLE {title}")
        for language in LANGUAGES:
            agent.must(f"LANGUAGE {language}")
        wanted = f"{LARGE_RIGHTS} {YEAR} 1"
        dale.must("ACCEPT " + agent.must(f"OFFER dune dale 1h option:1h {wanted}"))

        fill_and_end(agent, {name: Client(name) for name in RIVALS})
        agent.must("EXTEND 1 7d")
        dale.must("ACCEPT " + agent.must(f"OFFER dune dale 1h exclusive {wanted}"))
    print(f"{fill_and_end.__name__}: {time.monotonic() - start:.1f} s")
