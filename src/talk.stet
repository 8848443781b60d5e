// Handles one connection. A write gets its reply only once it's on disk, and a read sees only
// what's on disk.
import error
import net
import tasks
import server/listener
import server/rules
import server/slots
import ./accounts { Accounts }
import ./commands
import ./memory
import ./names { Party }
import ./notices { Notices }
import ./protocol { Command }
import ./queries
import ./refusals { Refusals }
import ./rejection { Rejection }
import ./state { State, database }

const max_line_size = 4_096

// Otherwise a buyer could fill the server, and keep a holder out until its turn was over.
const publisher_connections = slots.Limit { name: "publisher connections", max_per_key: 32 }

pub const options: listener.Options = listener.Options {
  request_read_timeout: 30s,
  shutdown_timeout: 4s,
  files_per_connection: 0,
  queues_new_callers: false,  // Otherwise a publisher who keeps the core busy keeps its rivals out.
}

data Caller { party: Party, publishers: List<Text> }

pub fn handle_connection(edit connection: listener.Connection, accounts: Accounts) {
  // **Callers.** A connection acts only for the party that its token named, and gets only that
  // party's notices.
  claim before commands.run(_, party, _, _) {
    any Accounts.identify(_, _, _) returned named { named == party }
  }

  claim before queries.run(_, party, _) {
    any Accounts.identify(_, _, _) returned named { named == party }
  }

  claim before Notices.get(_, party, _) {
    any Accounts.identify(_, _, _) returned named { named == party }
  }

  connection.mark_idle()
  hello = protocol.parse_hello(connection.read_line(max_line_size).utf8_lossy())
    else return connection.send("ERR malformed expected HELLO token [last-notice]\n")
  party = accounts.identify(connection.socket, hello.token)
    else return connection.send("ERR denied that token isn't accepted\n")

  // A client that's ahead of the server, as after a restore, would silently miss its next notices.
  if hello.last_notice > database.state().notices.count(party) {
    return connection.send("ERR missing there's no notice {hello.last_notice}\n")
  }

  caller = Caller { party, publishers: accounts.publishers_known_to(party) }
  :publisher(name) = party else return serve_caller(edit connection, caller, hello.last_notice)
  served = slots.try_run(publisher_connections, name, () => {
    serve_caller(edit connection, caller, hello.last_notice)
  })

  if served is none {
    reason = Rejection.limit("a publisher has {publisher_connections.max_per_key} connections")
    connection.send("ERR {reason.explain()}\n")
  }
}

// Only this task writes to the socket, so a notice never lands inside a reply.
fn serve_caller(edit connection: listener.Connection, caller: Caller, last_notice: Int) {
  connection.send(
    if caller.party is :publisher(name) { "OK publisher {name}\n" } else { "OK agent\n" }
  )
  connection.idle_timeout = forever  // It may only listen. TCP keepalive drops a dead client.

  var next = last_notice + 1
  loop {
    while database.state().notices.get(caller.party, next) is some(notice) {
      connection.send("* {next} {notice}\n")
      next += 1

      // A send waits only for a slow client, so a long replay would hold up everyone else.
      if not tasks.yield_now() { fail listener.EndReason.aborted }
    }

    news = database.watch(state => state.notices.get(caller.party, next) is not none) catch _ {
      fail listener.EndReason.aborted
    }

    connection.mark_idle()
    line = connection.read_line_or(max_line_size, news.key, () => news.is_due()) else continue
    connection.send("{reply_to(line.utf8_lossy(), caller)}\n")
  }
}

fn reply_to(line: Str, caller: Caller) -> Text {
  carry_out(line, caller) catch e {
    match e {
      Rejection(reason) => "ERR {reason.explain()}"
      error.Error(failure) => {
        Log.line("can't save a change: {failure}")
        if failure.had_no_effect() { return "ERR down nothing was saved, so try again later" }
        "ERR unsure it may have been saved"
      }
    }
  }
}

fn carry_out(line: Str, caller: Caller) -> Text {
  // **Requests.** No command is run but the one that was sent, for the party who sent it.
  claim before commands.run(_, party, command, _) {
    party == caller.party
      and any protocol.parse(_, _, _) returned request { request == :command(command) }
  }

  match protocol.parse(line, database.state().catalog, caller.publishers) {
    :query(query) => queries.run(database.state(), caller.party, query)
    :command(command) => save(caller.party, command)
  }
}

fn save(party: Party, command: Command) -> Text {
  // **Holders.** They're saved as they were, or else the command set them and they're just as it
  // left them.
  claim before State.rules(was, state, _) {
    identical(state.refusals, was.refusals)
      or (Refusals.set called
        and any commands.run(left, _, _, _) returned _ { identical(state.refusals, left.refusals) })
  }

  is_full = memory.is_full(database.state())
  database.change(rules.no_caller(), (state, tx) => {
    claim commands.keeps_other_holders(state, old state, party, command)

    is_urgent = memory.is_urgent(state, party, command, tx.now)
    if is_urgent { tx.allow_when_full() }

    // A command runs even if there's no room for it, so that one that would be rejected anyway gets
    // its usual rejection. Failing afterward discards its edits.
    reply = commands.run(edit state, party, command, tx.now)
    if is_full and not is_urgent { fail memory.no_room() }
    reply
  })
}

pub fn send_goodbye(socket: net.Conn, reason: listener.EndReason) {
  match reason {
    :full => _ = Net.write(socket, "BYE the server is full\n")
    :too_long => _ = Net.write(socket, "BYE a line may have {max_line_size} bytes\n")
    :draining | :idle | :stopped(_) | :closed | :aborted => {}
  }
}
