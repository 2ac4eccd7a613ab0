// Signing in. Anyone may look at the queue, but the rest takes a Clerk.
import net
import server/auth_throttle
import server/config
import ./rejection { Rejection }

// Only `sign_in` can make one.
pub type Clerk { pub readonly name: Text }

pub fn sign_in(socket: net.Conn, token: Str, tokens: config.Tokens) -> Clerk {
  claim if succeeds {
    auth_throttle.verify_token_text(socket, token, tokens) returned :valid(_)
  }

  match auth_throttle.verify_token_text(socket, token, tokens) {
    :valid(name) => Clerk { name }
    :invalid => fail Rejection.bad_token
    :try_later => fail Rejection.try_later
  }
}
