// Handles one connection. A write gets its reply only once it's on disk, and a read sees only
// what's on disk.
import error
import net
import tasks
import server/listener
import server/rules
import ./accounts { Accounts }
import ./commands
import ./names { Party }
import ./protocol
import ./queries
import ./rejection { Rejection }
import ./state { database }

const max_line_size = 4_096

pub const options: listener.Options = listener.Options {
  request_read_timeout: 30s,
  shutdown_timeout: 4s,
  files_per_connection: 0,
  limits: tasks.Limits { cpu: :per_slice(10s), memory: 16 << 20 },
}

data Caller { party: Party, publishers: List<Text> }

pub fn handle_connection(edit connection: listener.Connection, accounts: Accounts) {
  connection.mark_idle()
  hello = connection.read_line(max_line_size).utf8_lossy()
  ["HELLO", token] =
    hello.words().list()[..] else return connection.send("ERR malformed expected HELLO token\n")
  party = accounts.identify(connection.socket, token)
    else return connection.send("ERR denied that token isn't accepted\n")

  connection.send(if party is :publisher(name) { "OK publisher {name}\n" } else { "OK agent\n" })
  serve_party(edit connection, Caller { party, publishers: accounts.publishers_known_to(party) })
}

fn serve_party(edit connection: listener.Connection, caller: Caller) {
  loop {
    connection.mark_idle()
    line = connection.read_line(max_line_size)
    connection.send("{reply_to(line.utf8_lossy(), caller)}\n")
  }
}

fn reply_to(line: Str, caller: Caller) -> Text {
  carry_out(line, caller) catch e {
    match e {
      Rejection(reason) => "ERR {reason.explain()}"
      error.Error(failure) => {
        Log.line("can't save a change: {failure}")
        if failure.had_no_effect() { return "ERR down nothing was saved, so try again later" }
        "ERR unsure it may have been saved"
      }
    }
  }
}

fn carry_out(line: Str, caller: Caller) -> Text {
  match protocol.parse(line, database.state().catalog, caller.publishers) {
    :query(query) => queries.run(database.state(), caller.party, query)
    :command(command) => database.change(
      rules.no_caller(),
      (state, tx) => commands.run(edit state, caller.party, command, tx.now),
    )
  }
}

pub fn send_goodbye(socket: net.Conn, reason: listener.EndReason) {
  match reason {
    :full => _ = Net.write(socket, "BYE the server is full\n")
    :too_long => _ = Net.write(socket, "BYE a line may have {max_line_size} bytes\n")
    :draining | :idle | :stopped(_) | :closed | :aborted => {}
  }
}
