// What EXTEND does to an option, and when it's rejected.
import ./desk { Desk, term }
import ./names { Id }
import ./negotiation
import ./replies { forbidden, renewal }

const too_far = "ERR limit an option ends 100 years from now at most"

// Lets time pass, and then runs the timer for deal 1.
fn Desk.wait(edit self, length: Duration) {
  @now += length
  negotiation.meet_deadline(edit @state, Id(1), @now)
}

test "an extension counts from the deadline, changes nothing else, and is told to both sides" {
  var desk = Desk.with_option("none", "30d")
  desk.wait(100h)
  for (period, deadline) in [("14d", "1970-02-14T00:00"), ("90m", "1970-02-14T01:30")] {
    expect desk.send("agent", "EXTEND 1 {period}") == "OK"
    line = "deal 1 reserved ash {deadline}:00.000Z dune option:30d uk en {term} 900"
    for who in ["agent", "ash"] {
      expect desk.notices(who).last() == line
      expect desk.send(who, "DEALS") == "OK 1\n{line}"
    }
  }

  for who in ["agent", "ash"] {
    expect desk.heard(who, 1) == ["reserved", "reserved", "reserved"]
  }

  expect desk.notices("birch") == []
  expect desk.send("ash", "OFFER dune ash 1h exclusive uk en {term} 900") == "OK 2"
}

test "an extended option keeps a rival out until its new deadline, and then lapses" {
  var desk = Desk.with_option("none", "1h")
  desk.must("birch", "OFFER dune birch 7d exclusive uk en {term} 900")
  desk.must("agent", "EXTEND 1 1h")
  for length in [1h, 1h - 1ms] {
    desk.wait(length)
    expect desk.heard("ash", 1) == ["reserved", "reserved"]
    expect desk.send("agent", "ACCEPT 2")
      == "ERR conflict deal 1 is reserved and covers uk in en on 2028-01-01"
  }

  desk.wait(1ms)
  for who in ["agent", "ash"] {
    expect desk.heard(who, 1) == ["reserved", "reserved", "lapsed"]
  }

  expect desk.send("agent", "EXTEND 1 1h") == "ERR closed lapsed"
  expect desk.send("agent", "ACCEPT 2") == "OK"
}

test "in the extra time, an option's publisher can buy the rights and release it" {
  var desk = Desk.with_option("none", "1h")
  desk.must("agent", "EXTEND 1 1d")
  desk.wait(3h)
  desk.must("ash", "OFFER dune ash 1h exclusive uk en {term} 900")
  desk.must("agent", "ACCEPT 2")
  expect desk.heard("ash", 2) == ["granted"]
  expect desk.send("agent", "EXTEND 2 1d") == "ERR closed granted"

  expect desk.send("ash", "RELEASE 1") == "OK"
  expect desk.send("agent", "EXTEND 1 1d") == "ERR closed released"
  desk.wait(22h)
  for who in ["agent", "ash"] {
    expect desk.heard(who, 1) == ["reserved", "reserved", "released"]
  }
}

test "a refused extension says why, changes nothing and sends no notice" {
  var desk = Desk.with_option("none", "30d")
  desk.must("ash", "OFFER dune ash 1h exclusive uk en {term} 900")
  listed = desk.send("agent", "DEALS")
  for who in ["ash", "birch"] {
    for id in [1, 99] { expect desk.send(who, "EXTEND {id} 1d") == forbidden }
  }

  for id in [2, 99] {
    expect desk.send("agent", "EXTEND {id} 1d") == "ERR missing there's no deal {id}"
  }

  for period in ["", "0s", "-1d", "36501d", "1d 1d"] {
    expect desk.send("agent", "EXTEND 1 {period}").starts_with("ERR malformed ")
  }

  expect desk.send("agent", "EXTEND 1 36471d") == too_far
  expect desk.send("agent", "DEALS") == listed
  for who in ["agent", "ash"] { expect desk.heard(who, 1) == ["reserved"] }
  expect desk.send("agent", "EXTEND 1 36470d") == "OK"
}

test "the limit on an option's deadline counts from the request" {
  var desk = Desk.with_option("none", "36500d")
  desk.wait(999ms)
  expect desk.send("agent", "EXTEND 1 1s") == too_far
  desk.wait(1ms)
  expect desk.send("agent", "EXTEND 1 1s") == "OK"
}

test "an option can be extended until its deadline, and not at it, even if the timer is late" {
  var desk = Desk.with_option("none", "1h")
  desk.now += 1h - 1ms
  expect desk.send("agent", "EXTEND 1 1s") == "OK"
  desk.now += 1001ms
  expect desk.send("agent", "EXTEND 1 {each("1s", "36500d")}") == "ERR closed lapsed"
}

test "an option can't be extended while its holders are asked, or once it's replaced" {
  var desk = Desk.with_holders()
  expect desk.agree("ash", "option:1d usa en {term} 1") == "OK"
  expect desk.send("agent", "EXTEND 1 36500d") == "ERR closed asking"
  desk.must("ash", "AMEND 1 1h option:2d usa en {term} 1")
  desk.must("agent", "ACCEPT 2")
  expect desk.send("agent", "EXTEND 1 1d") == "ERR closed replaced"
}

const skips_holder = "ERR conflict deal 1 is subject to first refusal and an extension would "
  + "skip a holder; its publisher can release it and offer again"

test "an extension takes no more time from holders who passed or stayed silent" {
  var desk = Desk.with_holders()
  expect desk.agree("ash", "option:1d usa en {term} 1") == "OK"
  desk.must("birch", "PASS 1")
  if each(true, false) { desk.must("cedar", "PASS 1") } else { desk.wait(2h) }
  for period in ["1s", "3650d"] {
    expect desk.send("agent", "EXTEND 1 {period}") == skips_holder
  }

  expect desk.send("agent", "EXTEND 1 36500d") == too_far

  desk.wait(24h)
  expect desk.heard("ash", 1) == ["waiting", "reserved", "lapsed"]
  expect desk.send("agent", "EXTEND 1 1d") == "ERR closed lapsed"
}

test "an extension is refused just where a renewal is, by the holders of that day" {
  var desk = Desk.with_option("none", "30d")
  (holders, has_holder_to_ask) = each(
    ("birch:1h", true),
    ("birch:1h:uk:en ash:1h", true),
    ("ash:1h:usa:all birch:1h", true),
    ("ash:1h birch:1h", false),
    ("birch:1h:usa:all cedar:1h:world:all-en", false),
    ("none", false),
  )
  desk.set_holders(holders)
  extended = desk.send("agent", "EXTEND 1 1d")
  renewed = desk.agree("ash", "option:31d uk en {term} 900")
  expect (extended, renewed)
    == if has_holder_to_ask { (skips_holder, renewal(1)) } else { ("OK", "OK") }
}

test "a holder who matched an option can have it extended, unless another ranks ahead of it" {
  var desk = Desk.with_holders()
  expect desk.agree("ash", "option:1d usa en {term} 1") == "OK"
  desk.must("birch", "PASS 1")
  desk.must("cedar", "MATCH 1")
  expect desk.send("agent", "EXTEND 1 1d") == skips_holder

  desk.set_holders("cedar:1h birch:1h")
  expect desk.send("agent", "EXTEND 1 1d") == "OK"
  expect desk.heard("cedar", 1) == ["asking", "reserved", "reserved"]
  expect desk.heard("birch", 1) == ["asking", "passed"]
  expect desk.heard("ash", 1) == ["waiting", "lost"]
}
