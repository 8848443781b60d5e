// These tests run the real main on a simulated network, disk and clock.
import random
import tasks
import time
import server/scenarios {
  checkpoint, close, kill, move_clock, power_loss, send_sigterm, set_disk_fault, start, wait,
  write_bytes, write_bytes_until,
}
import ./desk { definitions, publishers, term }
import ./replies { forbidden, under_option }

with scenarios

fn token(name: Str) -> Text { "{name}-0123456789abcdef" }

fn with_server(scenario: fn()) {
  tokens = publishers.map(name => "{name}:{token(name)}").join(",")
  scenarios.run(
    main,
    settings: ["--listen", "127.0.0.1:8090", "AGENTS=ann:{token("agent")}", "PUBLISHERS={tokens}"],
    scenario,
  )
}

// Sends a line on the named connection, which stays open, and returns all that arrives.
fn send(connection: Str, line: Str) -> Text {
  write_bytes(connection, "{line}\n", 10s).bytes().utf8_lossy().trim_end()
}

fn receive(connection: Str) -> Text {
  write_bytes(connection, "", 1s).bytes().utf8_lossy().trim_end()
}

// Opens a connection that's named after the party.
fn sign_in(name: Str) { expect send(name, "HELLO {token(name)}").starts_with("OK") }

const world = "exclusive world all {term}"

// Signs in an agent and these publishers, and adds a title.
fn set_up(names: [Str]) {
  sign_in("agent")
  for name in names { sign_in(name) }
  expect send("agent", "TITLE dune") == "OK"
}

fn define_catalog() {
  for line in definitions { expect send("agent", line) == "OK" }
}

test "a token says who is calling" {
  with_server(() => {
    expect send("a", "HELLO {token("agent")}") == "OK agent"
    expect send("b", "HELLO {token("ash")}") == "OK publisher ash"
    expect send("b", "TITLE dune") == forbidden
    expect send("a", "TITLE dune") == "OK"
    expect send("b", "TITLES") == "OK 1\ndune"
  })
}

test "a client that doesn't identify itself is cut off, and its later lines aren't run" {
  with_server(() => {
    (first_line, expected) = each(
      ("HELLO guess", "ERR denied that token isn't accepted\n"),
      ("TITLES", "ERR malformed expected HELLO token [last-notice]\n"),
    )
    reply = write_bytes("a", "{first_line}\nHELLO {token("agent")}\nTITLE dune\n", 1s)
    expect reply.bytes() == expected.bytes
    expect reply.is_closed()

    sign_in("agent")
    expect send("agent", "TITLES") == "OK 0"
  })
}

test "a publisher can't tell a rival's name from one that doesn't exist" {
  with_server(() => {
    set_up(["ash"])
    for name in ["birch", "nobody"] {
      expect send("ash", "OFFER dune {name} 1h {world} 5")
        == "ERR missing there's no publisher {name}"
    }
  })
}

test "a bad request is explained, and only one that's too long ends the connection" {
  with_server(() => {
    sign_in("agent")
    expect send("agent", "DANCE") == "ERR unknown there's no such command"
    expect send("agent", "TITLE") == "ERR malformed expected TITLE name"
    expect send("agent", "TITLE Dune").starts_with("ERR malformed expected a name")
    expect send("agent", "x".repeat(5000)) == "BYE a line may have 4096 bytes"
  })
}

test "an empty line, a command in lower case and a second HELLO are unknown, and change nothing" {
  with_server(() => {
    set_up(["ash"])
    for line in ["", "titles", "HELLO {token("agent")}"] {
      expect send("ash", line) == "ERR unknown there's no such command"
    }

    expect send("ash", "TITLE emma") == forbidden
  })
}

test "a line may have CR LF and extra blanks, and a listing may start after any word" {
  with_server(() => {
    set_up(["ash"])
    define_catalog()
    expect send("ash", "TITLES\r") == "OK 1\ndune"
    expect send("ash", "TITLES dune") == "OK 0"
    expect send("ash", " \tTERRITORIES \t scotland\t ")
      == "OK 3\nspain europe\nuk europe\nusa world"
    expect send("ash", "TERRITORIES t") == "OK 2\nuk europe\nusa world"
  })
}

test "a confirmed write survives a power failure, and one that can't be saved says so" {
  with_server(() => {
    sign_in("agent")
    expect send("agent", "TITLE dune") == "OK"
    set_disk_fault(:full)
    expect send("agent", "TITLE emma") == "ERR down nothing was saved, so try again later"
    set_disk_fault(:ok)

    power_loss()
    start([])
    sign_in("ash")
    expect send("ash", "TITLES") == "OK 1\ndune"
  })
}

test "a shutdown doesn't wait for an idle client" {
  with_server(() => {
    sign_in("ash")
    since = checkpoint()
    send_sigterm()
    expect since.exit_codes() == [0]
    expect checkpoint().at - since.at < 1000
  })
}

test "both sides hear of an offer and of its expiry, and a rival hears nothing" {
  with_server(() => {
    set_up(["ash", "birch"])
    expect send("ash", "OFFER dune ash 1h {world} 5").starts_with("OK 1\n* 1 offer 1 open from ash")
    expect receive("agent").ends_with(" dune {world} 5")

    wait(59m)
    expect receive("ash") == ""
    wait(1m)
    for name in ["agent", "ash"] { expect receive(name) == "* 2 offer 1 expired" }
    expect receive("birch") == ""

    move_clock(-2h)
    expect send("agent", "DECLINE 1") == "ERR closed expired"
  })
}

test "a client that reconnects gets just the notices that it missed" {
  with_server(() => {
    set_up([])
    _ = send("agent", "OFFER dune ash 1h {world} 5")
    _ = send("agent", "WITHDRAW 1")
    power_loss()
    start([])

    expect send("a", "HELLO {token("ash")}").lines().size == 3
    expect send("b", "HELLO {token("ash")} 1") == "OK publisher ash\n* 2 offer 1 withdrawn"
    expect send("c", "HELLO {token("ash")} 2") == "OK publisher ash"
    expect send("d", "HELLO {token("ash")} 3") == "ERR missing there's no notice 3"
  })
}

// Returns the first word or two of a reply, without the notices around it.
fn outcome(received: Str) -> Text {
  reply = received.lines().first_where(line => not line.starts_with("* ")) else return "no reply"
  reply.words().list().first_items(2).join(" ")
}

test "when buyers accept overlapping offers at once, exactly one gets the rights" {
  with_server(() => {
    set_up(publishers)
    for name in publishers { _ = send("agent", "OFFER dune {name} 1h {world} 5") }
    for name in publishers { _ = receive(name) }

    replies = simulate(only: [], () => {
      tasks.map_index(publishers.size, i => outcome(send(publishers[i], "ACCEPT {i + 1}")))
    })

    expect replies.sorted() == ["ERR conflict", "ERR conflict", "ERR conflict", "OK"]
    expect outcome(send("agent", "DEALS")) == "OK 1"
  })
}

test "when an offer is accepted and countered at once, just one of those happens" {
  with_server(() => {
    set_up(["ash"])
    expect send("other agent", "HELLO {token("agent")}") == "OK agent"
    _ = send("ash", "OFFER dune ash 1h {world} 5")
    for name in ["agent", "other agent"] { _ = receive(name) }

    replies = simulate(
      only: [],
      () => tasks.all(
        () => outcome(send("agent", "ACCEPT 1")),
        () => outcome(send("other agent", "COUNTER 1 1h {world} 6")),
      ),
    )
    expect replies is ("OK", "ERR closed") | ("ERR closed", "OK 2")
  })
}

test "an option lapses by itself, and setting the clock back doesn't revive it" {
  with_server(() => {
    set_up(["ash", "birch"])
    _ = send("agent", "OFFER dune ash 1h option:2h world all {term} 5")
    _ = send("agent", "OFFER dune birch 1d {world} 5")
    for name in ["ash", "birch"] { _ = receive(name) }
    expect outcome(send("ash", "ACCEPT 1")) == "OK"
    expect outcome(send("birch", "ACCEPT 2")) == "ERR conflict"

    wait(2h)
    expect receive("ash").starts_with("* 4 deal 1 lapsed")
    move_clock(-2h)
    expect visit("agent", "EXTEND 1 1d").ends_with("\nERR closed lapsed\n")
    expect outcome(send("birch", "ACCEPT 2")) == "OK"
  })
}

// Leaves offer 1 waiting for ash, on a title where birch and then cedar hold first refusal.
fn set_up_holders() {
  set_up([])
  expect send("agent", "REFUSAL dune birch:1h cedar:1h") == "OK"
  expect outcome(send("agent", "OFFER dune ash 1d {world} 5")) == "OK 1"
}

// Sends one request on a new connection, and returns the reply among all of the party's notices.
fn visit(name: Str, line: Str) -> Text {
  received = write_bytes_until(
    "visit by {name}",
    "HELLO {token(name)}\n{line}\n",
    10s,
    reply => outcome(reply.bytes().utf8_lossy().cut('\n').1 else "") != "no reply",
  )
  close("visit by {name}")
  received.bytes().utf8_lossy().cut('\n').1 else ""
}

// Returns the status in each notice that a party has had about deal 1.
fn heard(name: Str) -> List<Text> {
  visit(name, "TITLES").lines().filter_map(line => {
    if line.words().list()[..] is ["*", _, "deal", "1", status, ..] { "{status}" } else { none }
  })
}

test "holders who stay silent each get their time, and then the buyer gets the deal" {
  with_server(() => {
    set_up_holders()
    expect outcome(visit("ash", "ACCEPT 1")) == "OK"
    wait(59m)
    expect (heard("birch"), heard("cedar")) == (["asking"], [])
    wait(1h)
    expect (heard("birch"), heard("cedar")) == (["asking", "passed"], ["asking"])
    wait(2m)
    expect heard("ash") == ["waiting", "granted"]
  })
}

test "a long outage doesn't use up the time of a holder who hasn't been asked" {
  with_server(() => {
    set_up_holders()
    expect outcome(visit("ash", "ACCEPT 1")) == "OK"
    power_loss()
    move_clock(100h)
    start([])

    wait(59m)
    expect outcome(visit("cedar", "MATCH 1")) == "OK"
    expect heard("ash") == ["waiting", "lost"]
  })
}

test "when a holder matches just as a change is accepted, only one of them happens" {
  with_server(() => {
    set_up_holders()
    expect outcome(visit("ash", "ACCEPT 1")) == "OK"
    expect outcome(visit("ash", "AMEND 1 1h {world} 9")) == "OK 2"

    replies = simulate(only: [], () => {
      tasks.all(() => outcome(visit("birch", "MATCH 1")), () => outcome(visit("agent", "ACCEPT 2")))
    })

    expect (replies, heard("birch").last()) is (("OK", "ERR closed"), some("granted"))
      | (("ERR turn", "OK"), some("replaced"))
  })
}

// This runs many times, with a crash, a power loss or a bad disk at each write and sync in turn.
test "whatever fails, a confirmed step is kept, and each holder is asked once and in order" {
  set_time_limit(120s)
  with_server(() => {
    set_up_holders()
    (accepted, passed) = simulate(() => {
      (outcome(visit("ash", "ACCEPT 1")), outcome(visit("birch", "PASS 1")))
    })

    // A step that wasn't confirmed may have been saved, so doing it again may be refused.
    accepted_again = outcome(visit("ash", "ACCEPT 1"))
    expect accepted_again == "ERR closed" or (accepted_again == "OK" and accepted != "OK")
    passed_again = outcome(visit("birch", "PASS 1"))
    expect passed_again == "ERR turn" or (passed_again == "OK" and passed != "OK")

    expect heard("ash") == ["waiting"]
    expect heard("birch") == ["asking", "passed"]
    expect heard("cedar") == ["asking"]
  })
}

test "a match that races the timer either wins, or finds that the next holder has been asked" {
  with_server(() => {
    set_up_holders()
    expect outcome(visit("ash", "ACCEPT 1")) == "OK"
    sign_in("birch")

    head_start = each(0ms, 1ms, 20ms)
    (reply, _) = simulate(
      only: [],
      () => tasks.all(
        () => outcome(send("birch", "MATCH 1")),
        () => {
          _ = tasks.sleep(head_start)
          move_clock(1h)
        },
      ),
    )

    wait(5s)
    expect (reply, heard("birch"), heard("cedar")) is ("OK", ["asking", "granted"], [])
      | ("ERR turn", ["asking", "passed"], ["asking"])
  })
}

test "whatever fails as a turn times out, the next holder is asked once" {
  set_time_limit(120s)
  with_server(() => {
    set_up_holders()
    expect outcome(visit("ash", "ACCEPT 1")) == "OK"
    simulate(() => {
      move_clock(1h)
      wait(5s)
    })

    // A timer's step that failed is tried again within a minute.
    wait(2m)
    expect heard("birch") == ["asking", "passed"]
    expect heard("cedar") == ["asking"]
    expect outcome(visit("cedar", "MATCH 1")) == "OK"
  })
}

test "an offer and an option whose time ran out during an outage end once it's over" {
  with_server(() => {
    set_up([])
    _ = send("agent", "OFFER dune ash 1h option:2h world all {term} 5")
    _ = send("agent", "OFFER dune birch 1h {world} 5")
    expect outcome(visit("ash", "ACCEPT 1")) == "OK"
    power_loss()
    move_clock(3h)
    start([])

    wait(5s)
    expect heard("ash") == ["reserved", "lapsed"]
    expect visit("birch", "TITLES").contains("* 2 offer 2 expired\n")
  })
}

test "scopes survive a crash, and still decide who is asked" {
  with_server(() => {
    set_up([])
    define_catalog()
    expect send("agent", "REFUSAL dune birch:2d:world:fr cedar:2d:world:all dale:2d") == "OK"
    if each(true, false) { kill() } else { power_loss() }
    start([])

    expect visit("agent", "HOLDERS dune") == "OK 3\nbirch:2d:world:fr\ncedar:2d\ndale:2d\n"
    offer = "OFFER dune ash 1d exclusive usa en {term} 5"
    expect outcome(visit("ash", offer)) == "OK 1"
    expect outcome(visit("agent", "ACCEPT 1")) == "OK"
    expect (heard("cedar"), heard("dale")) == (["asking"], [])
    expect outcome(visit("cedar", "PASS 1")) == "OK"
    expect (heard("birch"), heard("dale")) == ([], ["asking"])
  })
}

test "a holder who's taken out of PUBLISHERS can't sign in or be named, but is still asked" {
  with_server(() => {
    set_up([])
    define_catalog()
    expect send("agent", "REFUSAL dune birch:2d cedar:2d") == "OK"
    send_sigterm()
    start(["PUBLISHERS=ash:{token("ash")},cedar:{token("cedar")}"])

    expect send("birch", "HELLO {token("birch")}") == "ERR denied that token isn't accepted"
    expect visit("agent", "HOLDERS dune") == "OK 2\nbirch:2d\ncedar:2d\n"
    offer = "OFFER dune ash 1d exclusive uk en {term} 900"
    expect outcome(visit("ash", offer)) == "OK 1"
    expect outcome(visit("agent", "ACCEPT 1")) == "OK"
    expect visit("agent", "DEALS").contains("\nOK 1\ndeal 1 asking birch ")
    expect visit("cedar", "MATCH 1") == "ERR missing there's no deal 1\n"
    expect visit("agent", "REFUSAL dune birch:2d")
      .ends_with("\nERR missing there's no publisher birch\n")
  })
}

test "when a scope narrows just as a deal is accepted, it's either put to the holder or left open" {
  with_server(() => {
    set_up_holders()
    expect outcome(visit("agent", "TERRITORY usa world")) == "OK"
    replies = simulate(
      only: [],
      () => tasks.all(
        () => outcome(visit("ash", "ACCEPT 1")),
        () => outcome(visit("agent", "REFUSAL dune birch:1h:usa:all")),
      ),
    )

    is_open = visit("ash", "SHOW 1").contains("OK 1\noffer 1 open")
    expect (replies, is_open, heard("birch")) is (("OK", "OK"), false, ["asking"])
      | (("ERR conflict", "OK"), true, [])
  })
}

test "an amendment that expires leaves the holders as they were" {
  with_server(() => {
    set_up([])
    define_catalog()
    expect send("agent", "REFUSAL dune birch:48h cedar:48h") == "OK"
    expect outcome(visit("ash", "OFFER dune ash 1d exclusive usa en {term} 5")) == "OK 1"
    expect outcome(visit("agent", "ACCEPT 1")) == "OK"
    expect outcome(visit("ash", "AMEND 1 1s exclusive usa en {term} 50")) == "OK 2"
    wait(5s)
    expect receive("agent").ends_with(" offer 2 expired")
    expect send("agent", "HOLDERS dune") == "OK 2\nbirch:2d\ncedar:2d"

    expect outcome(visit("ash", "OFFER dune ash 1d exclusive uk en {term} 5")) == "OK 3"
    expect outcome(visit("agent", "ACCEPT 3")) == "OK"
    expect visit("birch", "TITLES").contains(" deal 3 asking birch ")
  })
}

// Ash has an option for an hour, as deal 1, and offer 2 is for what it reserves. Birch and then
// Cedar hold first refusal.
fn set_up_option() {
  set_up([])
  expect send("agent", "REFUSAL dune birch:48h cedar:48h") == "OK"
  for terms in ["option:1h world all {term}", world] {
    expect outcome(visit("ash", "OFFER dune ash 1d {terms} 5")).starts_with("OK")
  }

  expect outcome(visit("agent", "ACCEPT 1")) == "OK"
  for holder in ["birch", "cedar"] { expect outcome(visit(holder, "PASS 1")) == "OK" }
}

test "a grant that was agreed under an option is still its buyer's after a crash" {
  with_server(() => {
    set_up_option()
    expect outcome(visit("agent", "ACCEPT 2")) == "OK"
    if each(true, false) { kill() } else { power_loss() }
    move_clock(2h)
    start([])

    wait(5s)
    expect heard("ash") == ["waiting", "reserved", "lapsed"]
    for holder in ["birch", "cedar"] {
      expect visit(holder, "MATCH 2").contains("{under_option(2)}\n")
      expect outcome(visit(holder, "PASS 2")) == "OK"
    }

    expect visit("ash", "DEALS").contains("deal 2 granted ash")
  })
}

test "when an option is released just as its grant is accepted, whichever came first decides" {
  with_server(() => {
    set_up_option()
    replies = simulate(only: [], () => {
      tasks.all(() => outcome(visit("ash", "RELEASE 1")), () => outcome(visit("agent", "ACCEPT 2")))
    })

    expect replies == ("OK", "OK")
    before_release = visit("ash", "TITLES").cut_text("deal 1 released").0
    expected = if before_release.contains("deal 2 waiting") { under_option(2) } else { "\nOK" }
    expect visit("birch", "MATCH 2").contains("{expected}\n")
  })
}

// Ash has an option, as deal 1, and nobody holds first refusal. Returns its deadline.
fn set_up_to_extend(period: Str) -> Moment {
  set_up([])
  offer = "OFFER dune ash 1d option:{period} world all {term} 900"
  expect outcome(visit("ash", offer)) == "OK 1"
  expect outcome(visit("agent", "ACCEPT 1")) == "OK"
  listed_deadline()
}

fn listed_deadline() -> Moment {
  listed = visit("ash", "DEALS").cut_text("\ndeal 1 reserved ash ").1 else panic("it isn't live")
  time.parse(listed.cut(' ').0) else panic("not a time")
}

// Deal 1 has been extended once. It lapses by itself at that deadline, and not before.
fn expect_lapse_at(deadline: Moment) {
  wait(deadline - Clock.now() - 1s)
  for name in ["agent", "ash"] { expect heard(name) == ["reserved", "reserved"] }
  wait(2s)
  for name in ["agent", "ash"] { expect heard(name) == ["reserved", "reserved", "lapsed"] }
}

test "nothing happens at an extended option's old deadline, and it lapses by itself at the new one" {
  with_server(() => {
    deadline = set_up_to_extend("1h") + 1h
    expect outcome(visit("agent", "EXTEND 1 1h")) == "OK"
    expect_lapse_at(deadline)
    expect receive("agent").count(" deal 1 lapsed ") == 1
  })
}

test "an extension and its notice survive an outage that runs past the old deadline" {
  with_server(() => {
    deadline = set_up_to_extend("5s") + 10s
    expect outcome(visit("agent", "EXTEND 1 10s")) == "OK"
    if each(true, false) { kill() } else { power_loss() }
    wait(6s)
    start([])

    expect listed_deadline() == deadline
    expect visit("ash", "TITLES").contains("* 4 deal 1 reserved ash {time.format_ms(deadline)} ")
    expect_lapse_at(deadline)
  })
}

test "whatever fails, an extension is saved with its notices, and a confirmed one is kept" {
  set_time_limit(120s)
  with_server(() => {
    first = set_up_to_extend("1d")
    reply = simulate(() => outcome(visit("agent", "EXTEND 1 1d")))

    added = listed_deadline() - first
    expect added == 24h or (added == 0s and reply != "OK")
    for name in ["agent", "ash"] {
      expect heard(name).size == if added == 0s { 1 } else { 2 }
    }
  })
}

test "when two agents extend an option at once, both periods are added" {
  with_server(() => {
    first = set_up_to_extend("1d")
    _ = receive("agent")
    replies = simulate(only: [], () => {
      tasks.all(
        () => outcome(send("agent", "EXTEND 1 1h")),
        () => outcome(visit("agent", "EXTEND 1 2h")),
      )
    })

    expect (replies, listed_deadline()) == (("OK", "OK"), first + 3h)
  })
}

test "an extension that races a release doesn't bring the option back" {
  with_server(() => {
    _ = set_up_to_extend("1d")
    replies = simulate(only: [], () => {
      tasks.all(
        () => outcome(visit("agent", "EXTEND 1 1d")),
        () => outcome(visit("ash", "RELEASE 1")),
      )
    })

    expect (replies, heard("ash")) is (("OK", "OK"), ["reserved", "reserved", "released"])
      | (("ERR closed", "OK"), ["reserved", "released"])
  })
}

test "an extension that races the timer either keeps the option, or finds that it has lapsed" {
  with_server(() => {
    _ = set_up_to_extend("1h")
    head_start = each(0ms, 1ms, 20ms)
    (reply, _) = simulate(
      only: [],
      () => tasks.all(
        () => outcome(visit("agent", "EXTEND 1 1d")),
        () => {
          _ = tasks.sleep(head_start)
          move_clock(1h)
        },
      ),
    )

    wait(5s)
    expect (reply, heard("ash")) is ("OK", ["reserved", "reserved"])
      | ("ERR closed", ["reserved", "lapsed"])
  })
}

test "it won't start if a token could stand for two parties" {
  with_server(() => {
    send_sigterm()
    since = checkpoint()
    other = each("agent", "ash")
    start(["PUBLISHERS=ash:{token("ash")},birch:{token(other)}"])
    expect since.exit_codes() == [2]
  })
}

test "it won't start if a publisher's name has a capital" {
  with_server(() => {
    send_sigterm()
    since = checkpoint()
    start(["PUBLISHERS=Ash:{token("ash")}"])
    expect since.exit_codes() == [2]
  })
}

// Signs in on a new connection, and returns whether the server kept it.
fn is_let_in(connection: Str, name: Str) -> Bool {
  reply = write_bytes(connection, "HELLO {token(name)}\n", 10s)
  if reply.is_closed() {
    expect reply.bytes() == "ERR limit a publisher has 32 connections at most\n".bytes
    close(connection)
  }

  not reply.is_closed()
}

test "a publisher has 32 connections of its own, whoever else is there and however they end" {
  set_time_limit(120s)
  with_server(() => {
    var rng = random.new(1), open = Map<Text, List<Text>>(), refused = Set<Text>()
    names: [Str] = ["agent", "ash", "birch"]
    for step in 0..500 {
      name = names[rng.below(names.size)]
      edit own = open.get_or_insert(name, [])
      if own.is_empty() or rng.below(4) > 0 {
        has_room = name == "agent" or own.size < 32
        expect (name, own.size, is_let_in("{step}", name)) == (name, own.size, has_room)
        if has_room { own.push("{step}") } else { refused.add(name) }
        continue
      }

      leaving = own.swap_remove(rng.below(own.size))
      expect send(leaving, "TITLES") == "OK 0"
      match rng.below(3) {
        0 => {}
        1 => _ = write_bytes(leaving, "TITL", 1s)
        else => expect send(leaving, "x".repeat(5000)).starts_with("BYE")
      }

      close(leaving)
      wait(100ms)
    }

    expect refused.keys().sorted() == ["ash", "birch"]
  })
}

test "a publisher that opens many connections at once gets just its 32" {
  with_server(() => {
    admitted = simulate(only: [], () => tasks.map_index(40, i => is_let_in("{i}", "ash")))
    expect admitted.count(it => it) == 32
  })
}
