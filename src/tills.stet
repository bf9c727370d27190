// What ordering pages may do. Only `sign_in` can make a Till.
import net
import server/auth_throttle
import ./protocol { Refusal }
import ./tokens { Tokens }

pub type Till { name: Text }

pub fn sign_in(socket: net.Conn, token: Str, tokens: Tokens) -> Till {
  claim succeeds
    == auth_throttle.verify_token_text(token: token, tokens: tokens.tills) returned :valid(_)

  match auth_throttle.verify_token_text(socket, token, tokens.tills) {
    :valid(name) => Till { name }
    :invalid => fail Refusal.denied
    :try_later => fail Refusal.try_later
  }
}
