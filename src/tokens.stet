// Reads the tokens in COOKS and TILLS, and refuses any that's easy to guess or could never sign in.
import json
import settings
import server/config
import ./protocol

const min_size = 16

pub type Tokens { pub readonly cooks: config.Tokens, pub readonly tills: config.Tokens }

pub fn from_env() -> Tokens {
  cooks = read_setting("COOKS")
  tills = if settings.secret("TILLS") is none {
    config.empty_tokens()
  } else {
    read_setting("TILLS")
  }

  if tills.overlaps(cooks) {
    fail settings.invalid("TILLS", "has a token that's also in COOKS. Give each till its own")
  }

  Tokens { cooks, tills }
}

fn read_setting(name: Literal) -> config.Tokens {
  // The library keeps only the tokens' hashes, so they're read here too. They're checked first,
  // since the library's own error gives looser rules for a token.
  listed = listed_tokens(settings.secret(name)?.expose() else "")
  if listed is some(found) and not found.all(is_allowed) { fail bad_token(name) }

  tokens = config.tokens_from_env(name)  // This explains a setting that's missing or malformed.
  if listed is none { fail bad_token(name) }  // The library mustn't accept an unchecked token.
  tokens
}

// The tokens in either form that `config.tokens_from_env` takes, or none if they can't be read.
fn listed_tokens(setting: Str) -> List<Text>? {
  if setting.trim_start().starts_with("\{") { return json_tokens(setting) }

  var tokens = List<Text>()
  for pair in setting.split(',') {
    (_, token) = pair.cut(':')
    tokens.push(try token)
  }

  tokens
}

fn json_tokens(setting: Str) -> List<Text>? {
  tokens = (try json.try_decode<Map<Text, Text>>(setting)).keys()

  // Half of a surrogate pair is decoded as U+FFFD, so that token isn't the one that was handed out.
  is_garbled = json.has_lone_surrogate(setting) and tokens.any(token => token.contains("\u{fffd}"))
  if is_garbled { none } else { tokens }
}

fn is_allowed(token: Str) -> Bool { token.size >= min_size and protocol.can_send_token(token) }

// It doesn't say whose token is wrong, since a name and a token may have been swapped.
fn bad_token(setting: Literal) -> settings.Invalid {
  settings.invalid(
    setting,
    "each token must have at least {min_size} bytes and at most {protocol.max_token_size}, with no spaces, tabs or line breaks, in UTF-8. Check the order too: it's name:token, or in JSON, the token and then the name",
  )
}
