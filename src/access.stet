// Who is on a connection. Receivers and researchers each sign in with a token of their own.
import net
import server/auth_throttle
import server/config
import ./refusal { Refusal }

pub type Role = researcher | receiver

pub type Tokens { researchers: config.Tokens, receivers: config.Tokens }

// Each variable holds comma-separated `name:token` pairs.
pub fn tokens_from_env() -> Tokens {
  researchers = config.tokens_from_env("RESEARCHERS")
  receivers = config.tokens_from_env("RECEIVERS")
  if researchers.overlaps(receivers) {
    fail config.exit_error(2, "RESEARCHERS and RECEIVERS can't share a token")
  }

  Tokens { researchers, receivers }
}

// Returns the name of the token's owner.
pub fn Tokens.verify(self, socket: net.Conn, role: Role, token: Str) -> Text {
  claim if succeeds {
    any auth_throttle.verify_token_text(_, given, known) returned outcome {
      given == token
        and identical(known, if role is :researcher { @researchers } else { @receivers })
        and outcome is :valid(owner)
        and owner == result
    }
  }

  tokens = match role {
    :researcher => @researchers
    :receiver => @receivers
  }

  match auth_throttle.verify_token_text(socket, token, tokens) {
    :valid(name) => name
    :invalid => fail Refusal.denied
    :try_later => fail Refusal.busy
  }
}
