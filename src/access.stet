// Who is on a connection.
import net
import settings
import server/auth_throttle
import server/config

pub type Role = controller | staff

pub data Caller { role: Role, name: Text }

pub type Tokens { controllers: config.Tokens, staff: config.Tokens }

pub fn Tokens.from_env() -> Tokens {
  Tokens {
    controllers: config.tokens_from_env("CONTROLLER_TOKENS"),
    staff: if settings.has("STAFF_TOKENS") {
      config.tokens_from_env("STAFF_TOKENS")
    } else {
      config.empty_tokens()
    },
  }
}

// The reply is ERR and this word.
pub type Refusal = denied | try_later

// Checks a connection's first line, which has to be `HELLO ROLE TOKEN`.
pub fn Tokens.sign_in(self, socket: net.Conn, line: Str) -> Caller {
  ["HELLO", role_name, token] = line.words().list() else fail Refusal.denied
  role = Role.from_name(role_name) else fail Refusal.denied
  tokens = match role {
    :controller => @controllers
    :staff => @staff
  }

  match auth_throttle.verify_token_text(socket, token, tokens) {
    :valid(name) => Caller { role, name }
    :invalid => fail Refusal.denied
    :try_later => fail Refusal.try_later
  }
}
