// Who may connect. The tokens come from the environment, as lists of `name:token`.
import net
import server/auth_throttle
import server/config
import ./names { Name, Party }

pub type Accounts { agents: config.Tokens, publishers: config.Tokens }

pub fn from_env() -> Accounts {
  agents = config.tokens_from_env("AGENTS")
  publishers = config.tokens_from_env("PUBLISHERS")
  if agents.overlaps(publishers) {
    fail config.invalid("PUBLISHERS", "it shares a token with AGENTS")
  }

  if publishers.names().any(name => Name.of(name) is none) {
    fail config.invalid("PUBLISHERS", "a name has to be 1 to 64 of a-z, 0-9 and _")
  }

  Accounts { agents, publishers }
}

pub fn Accounts.identify(self, socket: net.Conn, token: Str) -> Party? {
  if auth_throttle.verify_token_text(socket, token, @publishers) is :valid(name) {
    return :publisher(Name.of(name) else panic("from_env checked each name"))
  }

  if auth_throttle.verify_token_text(socket, token, @agents) is :valid(_) { :agency } else { none }
}

// Returns the publishers that a party may name, so that a publisher can't probe for its rivals.
pub fn Accounts.publishers_known_to(self, party: Party) -> List<Text> {
  if party is :publisher(name) { [name] } else { @publishers.names() }
}
