// Signing in. Anyone may look at the queue, but the rest takes a Clerk.
import json
import net
import settings
import server/auth_throttle
import server/config
import ./protocol { max_token_size }
import ./rejection { Rejection }

const min_token_size = 16

// The library keeps only each token's hash, and would merely warn of a short one.
pub fn read_tokens() -> config.Tokens {
  if settings.secret("STAFF_TOKENS") is some(setting) {
    for token in tokens_in(setting.expose()) { check_token(token) }
  }

  config.tokens_from_env("STAFF_TOKENS")
}

// This names no clerk, since a name and a token may have been swapped.
fn check_token(token: Str) {
  if token.size < min_token_size {
    fail config.invalid(
      "STAFF_TOKENS",
      "each token must be random, and at least {min_token_size} bytes long",
    )
  }

  if not protocol.can_carry_token(token) {
    fail config.invalid(
      "STAFF_TOKENS",
      "each token must be one word of at most {max_token_size} bytes, or STAFF can't carry it",
    )
  }
}

// Reads both forms that the library takes: `name:token` pairs, and JSON that maps tokens to names.
fn tokens_in(setting: Str) -> List<Text> {
  if not setting.trim_start().starts_with("\{") {
    return setting.split(',').filter_map(pair => copy pair.cut(':').1)
  }

  names = json.try_decode<Map<Text, Text>>(setting)
    else fail config.invalid("STAFF_TOKENS", "its JSON must map each token to a name")
  names.keys()
}

// Only `sign_in` can make one.
pub type Clerk { pub readonly name: Text }

pub fn sign_in(socket: net.Conn, token: Str, tokens: config.Tokens) -> Clerk {
  claim if succeeds {
    auth_throttle.verify_token_text(socket, token, tokens) returned :valid(_)
  }

  match auth_throttle.verify_token_text(socket, token, tokens) {
    :valid(name) => Clerk { name }
    :invalid => fail Rejection.bad_token
    :try_later => fail Rejection.try_later
  }
}
