// These tests run the real main on a simulated network, disk and clock.
import server/scenarios { checkpoint, power_loss, send_sigterm, set_disk_fault, start, write_bytes }

with scenarios

const publishers = ["ash", "birch", "cedar", "dell"]

fn token(name: Str) -> Text { "{name}-0123456789abcdef" }

fn with_server(scenario: fn()) {
  tokens = publishers.map(name => "{name}:{token(name)}").join(",")
  scenarios.run(
    main,
    settings: ["--listen", "127.0.0.1:8090", "AGENTS=ann:{token("agent")}", "PUBLISHERS={tokens}"],
    scenario,
  )
}

// Sends a line on the named connection, which stays open, and returns all that arrives.
fn send(connection: Str, line: Str) -> Text {
  write_bytes(connection, "{line}\n", 10s).bytes().utf8_lossy().trim_end()
}

// Opens a connection that's named after the party.
fn sign_in(name: Str) { expect send(name, "HELLO {token(name)}").starts_with("OK") }

test "a token says who is calling" {
  with_server(() => {
    expect send("a", "HELLO {token("agent")}") == "OK agent"
    expect send("b", "HELLO {token("ash")}") == "OK publisher ash"
    expect send("b", "TITLE dune") == "ERR forbidden that isn't yours to do"
    expect send("a", "TITLE dune") == "OK"
    expect send("b", "TITLES") == "OK 1\ndune"
  })
}

test "a client that doesn't identify itself is cut off, and its later lines aren't run" {
  with_server(() => {
    (first_line, expected) = each(
      ("HELLO guess", "ERR denied that token isn't accepted\n"),
      ("TITLES", "ERR malformed expected HELLO token\n"),
    )
    reply = write_bytes("a", "{first_line}\nHELLO {token("agent")}\nTITLE dune\n", 1s)
    expect reply.bytes() == expected.bytes
    expect reply.is_closed()

    sign_in("agent")
    expect send("agent", "TITLES") == "OK 0"
  })
}

test "a publisher can't tell a rival's name from one that doesn't exist" {
  with_server(() => {
    sign_in("agent")
    sign_in("ash")
    expect send("agent", "TITLE dune") == "OK"
    for name in ["birch", "nobody"] {
      expect send("ash", "OFFER dune {name} 1h exclusive world all 2027-01-01 2027-12-31 5")
        == "ERR missing there's no publisher {name}"
    }
  })
}

test "a bad request is explained, and only one that's too long ends the connection" {
  with_server(() => {
    sign_in("agent")
    expect send("agent", "DANCE") == "ERR unknown there's no such command"
    expect send("agent", "TITLE") == "ERR malformed expected TITLE name"
    expect send("agent", "TITLE Dune").starts_with("ERR malformed expected a name")
    expect send("agent", "x".repeat(5000)) == "BYE a line may have 4096 bytes"
  })
}

test "a confirmed write survives a power failure, and one that can't be saved says so" {
  with_server(() => {
    sign_in("agent")
    expect send("agent", "TITLE dune") == "OK"
    set_disk_fault(:full)
    expect send("agent", "TITLE emma") == "ERR down nothing was saved, so try again later"
    set_disk_fault(:ok)

    power_loss()
    start([])
    sign_in("ash")
    expect send("ash", "TITLES") == "OK 1\ndune"
  })
}

test "a shutdown doesn't wait for an idle client" {
  with_server(() => {
    sign_in("ash")
    since = checkpoint()
    send_sigterm()
    expect since.exit_codes() == [0]
    expect checkpoint().at - since.at < 1000
  })
}
