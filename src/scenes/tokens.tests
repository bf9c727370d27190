// The tokens that the broker starts with, and those that it refuses.
import json
import sim
import server/scenarios { start }
import ../main
import ../samples { menu_json }
import ./helpers {
  ann_token, guess, open_till, publish, refused_restart, send, sign_in, web_token, with_server,
}

with scenarios

// Restarts with this value for COOKS or TILLS, and expects an error that says what a token must
// be, and has none of these names and tokens.
fn expect_bad_token(setting: Str, value: Str, secrets: [Text]) {
  message = if setting == "COOKS" {
    refused_restart(cooks: value)
  } else {
    refused_restart(tills: value)
  }

  expect message.contains(
    "{setting}: each token must have at least 16 bytes and at most 4091, with no spaces"
  )
  expect secrets.filter(secret => message.contains(secret)) == []
}

// The ways to write COOKS or TILLS. In the last, a token takes more bytes to write than it has.
type TokensForm = pairs | json | escaped_json
type TokenCount = Int where 1 <= it <= 3

fn tokens_setting(form: TokensForm, names_by_token: Map<Text, Text>) -> Text {
  match form {
    :pairs => names_by_token.map((token, name) => "{name}:{token}").join(",")
    :json => json.encode(names_by_token)
    :escaped_json => " {json.encode(names_by_token).replace("z", `\u007a`)}\n"
  }
}

// Its size is near a limit, and it has a character somewhere inside that could be misread.
fn draw_token(number: Int) -> Text {
  size = sim.one_of([8, 15, 16, 17, 32, 4_090, 4_091, 4_092, 16_385])
  odd = if Sim.below(4) == 0 {
    sim.one_of([" ", "\t", "\n", "\r", "\u{c}"])
  } else {
    sim.one_of(["z", ":", "}", "\\", "é", "🍋", "\u{a0}"])
  }

  filler = "z".repeat(size - odd.size - 2)
  at = sim.one_of([0, filler.size / 2, filler.size])
  "{number}{filler[..at]}{odd}{filler[at..]}z"
}

// A COOK line has 4,096 bytes at most, and its token is one word.
fn is_good_token(token: Str) -> Bool {
  16 <= token.size <= 4_091 and not token.bytes.any(c => c == ' ' or 9 <= c <= 13)
}

// ## COOKS

test "the broker doesn't start with a token of 15 bytes, but does with one of 16" {
  with_server(() => {
    publish("OUT oat-cream")
    report = send("ann", "SHORTAGES")
    short = "0123456789abcde"
    expect_bad_token("COOKS", "ann:{ann_token},bo:{short}", ["ann", "bo", ann_token, short])

    start(["COOKS=ann:{ann_token},bo:{short}f"])
    sign_in("ann again", ann_token)
    sign_in("bo", "{short}f")
    expect send("bo", "SHORTAGES") == report
  })
}

test "the broker doesn't start with a short token in either form, or with a name in its place" {
  with_server(() => {
    cooks = each("ann:1234", `{"1234":"ann"}`, "{ann_token}:ann", json.encode(Map.of_pairs([
      ("ann", ann_token),
    ])))
    expect_bad_token("COOKS", cooks, ["ann", "1234", ann_token])
  })
}

test "the broker doesn't start with a space in a token" {
  with_server(() => {
    cooks = each("ann:5d1f0c8e 7a3b49e6x", `{"5d1f0c8e\u00207a3b49e6x":"ann"}`)
    expect_bad_token("COOKS", cooks, ["ann", "5d1f0c8e", "7a3b49e6x"])
  })
}

test "the broker doesn't start with a token that UTF-8 can't hold" {
  with_server(() => {
    expect_bad_token("COOKS", `{"5d1f0c8e7a3b49e6\ud83c":"ann"}`, ["ann", ann_token])
    start([`COOKS={"5d1f0c8e7a3b49e6\ud83c\udf4b":"ann"}`])
    sign_in("tablet", "5d1f0c8e7a3b49e6🍋")
  })
}

test "a token can have 4,091 bytes, and no more" {
  with_server(() => {
    longest = "x".repeat(4_091)
    expect_bad_token("COOKS", "ann:{longest}x", ["ann", "xxxx"])
    start(["COOKS=ann:{longest}"])
    expect send("tablet", "COOK {longest}\nCOOK {longest}\r") == ["OK", "OK"]
  })
}

test "the broker can start with no cooks" {
  with_server(() => {
    start(["COOKS=" + each(`{}`, ` { } `)])
    expect guess(ann_token) == "ERR denied\n"
  })
}

test "the broker starts just when every token is long enough and signs its cook in" (
  form: TokensForm,
  count: TokenCount,
) {
  // The names are long enough to be tokens themselves.
  cooks = Map.of_pairs(List.filled_by(count, at => (draw_token(at), "the-cook-at-station-{at}")))
  setting = tokens_setting(form, cooks)
  with_server(() => {
    if cooks.any((token, _) => not is_good_token(token)) {
      return expect_bad_token("COOKS", setting, cooks.keys() + cooks.values())
    }

    start(["COOKS={setting}"])
    for token, name in cooks {
      since = scenarios.checkpoint()
      expect send(name, "COOK {token}\nOUT basil") == ["OK", "OK"]
      expect since.was_logged(name)
    }
  })
}

// ## TILLS

test "there are no tills if TILLS is unset or empty" {
  settings = ["--listen", "127.0.0.1:8090", "--menu", "menu.json", "COOKS=ann:{ann_token}"]
  tills = each<List<Text>>([], ["TILLS="], [`TILLS={}`])
  scenarios.run(main.main, settings: settings + tills, files: [("menu.json", menu_json)], () => {
    expect send("web", "TILL {web_token}") == ["ERR denied"]
  })
}

test "the broker doesn't start with a till's token that's short, malformed, repeated or a cook's" {
  with_server(() => {
    short = "0123456789abcde"
    tills = each("web:{short}", web_token, "web:{web_token},bar:{web_token}", "web:{ann_token}")
    message = refused_restart(tills: tills)
    expect message.contains("TILLS")
    expect [short, web_token, ann_token].filter(token => message.contains(token)) == []
  })
}

test "the broker starts just when every till's token is long enough and signs it in" (
  form: TokensForm,
  count: TokenCount,
) {
  tills = Map.of_pairs(List.filled_by(count, at => (draw_token(at), "the-till-at-table-{at}")))
  setting = tokens_setting(form, tills)
  with_server(() => {
    if tills.any((token, _) => not is_good_token(token)) {
      return expect_bad_token("TILLS", setting, tills.keys() + tills.values())
    }

    start(["TILLS={setting}"])
    for token, name in tills { open_till(name, token) }
  })
}
