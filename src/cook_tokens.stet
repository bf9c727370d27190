// Reads the cooks' tokens from COOKS, and refuses any that a cook shouldn't be given.
import json
import settings
import server/config

const min_size = 16

pub fn from_env() -> config.Tokens {
  // The library keeps only the tokens' hashes, so they're read here too. They're checked first,
  // since the library's own error gives looser rules for a token.
  listed = listed_tokens(settings.secret("COOKS")?.expose() else "")
  if listed is some(found) and not found.all(is_allowed) { fail bad_token() }

  tokens = config.tokens_from_env("COOKS")  // This explains a setting that's missing or malformed.
  if listed is none { fail bad_token() }  // A form that only the library knows would go unchecked.
  tokens
}

// The tokens in either of the forms that `config.tokens_from_env` reads, or none for any other
// text.
fn listed_tokens(setting: Str) -> List<Text>? {
  if setting.trim_start().starts_with("\{") {
    return json.try_decode<Map<Text, Text>>(setting)?.keys()
  }

  var tokens = List<Text>()
  for pair in setting.split(',') {
    (_, token) = pair.cut(':')
    tokens.push(try token)
  }

  tokens
}

fn is_allowed(token: Str) -> Bool { token.size >= min_size }

// It doesn't say whose token is wrong, since a name and a token may have been swapped.
fn bad_token() -> settings.Invalid {
  settings.invalid(
    "COOKS",
    "each token must have at least {min_size} bytes. Check the order too: it's name:token, or in JSON, the token and then the name",
  )
}
