# The catalogs, deals and loads that several of the scripts beside this file start from.
import itertools
from string import ascii_lowercase, digits
from harness import YEAR

DOWN = "ERR down nothing was saved, so try again later"

# A publisher's quota on one title is small, so a flood of offers is spread over these.
TITLES = [f"t{n}" for n in range(50)]

# As many of the longest names as fit in a line.
LONG_LANGUAGES = [str(n).rjust(64, "x") for n in range(60)]

# Names of two letters, so that a line can hold as many as possible.
SHORT_NAMES = [a + b for a, b in itertools.product(ascii_lowercase + digits + "_", repeat=2)]
DEEP, SHALLOW, SHORT_LANGUAGES = SHORT_NAMES[:256], SHORT_NAMES[256:512], SHORT_NAMES[:1300]
LARGEST_AREA = ",".join(DEEP)

# Each way to make an offer take up more room, alone and together. These need the large catalog.
LARGE_RIGHTS = [
    f"{','.join(SHALLOW)} {','.join(SHORT_LANGUAGES[:1000])}",
    f"world {','.join(SHORT_LANGUAGES)}",
    f"world all-{'-'.join(SHORT_LANGUAGES)}",
    f"{','.join(SHALLOW)} all",
    f"{LARGEST_AREA} all",
    f"world-{'-'.join(DEEP[:255])} all",
]


def define(agent, command, arguments):
    for words in arguments:
        agent.must(f"{command} {words}")


# Defines them as deep as can be, under the longest names.
def define_deep_territories(agent, names=DEEP):
    parent = "world"
    for depth in range(15):
        name = str(depth).rjust(64, "x")
        agent.must(f"TERRITORY {name} {parent}")
        parent = name
    define(agent, "TERRITORY", [f"{name} {parent}" for name in names])


def define_large_catalog(agent):
    define_deep_territories(agent)
    define(agent, "TERRITORY", [f"{name} world" for name in SHALLOW])
    define(agent, "LANGUAGE", SHORT_LANGUAGES)
    define(agent, "TITLE", TITLES)


# Has the buyer agree a deal on dune that's put to Birch, and returns its id.
def ask_birch(agent, buyer):
    agent.must("TITLE dune")
    agent.must("REFUSAL dune birch:1h")
    deal = agent.must(f"OFFER dune {buyer.name} 1h exclusive world all {YEAR} 1")
    buyer.must(f"ACCEPT {deal}")
    return deal


# Calls write(0), write(1) and so on until memory is full, and returns how many calls went through.
# Each call returns the replies to the requests that it made.
def fill_memory(agent, write):
    for n in itertools.count():
        if rejections := {reply for reply in write(n) if not reply.startswith("OK")}:
            assert rejections == {DOWN}, rejections
            return n
        if n % 10 == 0:
            agent.listing("TITLES")  # A client that doesn't read its notices is cut off.
