# Sold Out Menu Notices

A TCP broker for a restaurant. Cooks say what has run out or come back. The broker follows the
recipes through sauces, garnishes and substitutes, and tells each menu screen which of its dishes
are now available, altered or off. Shortages are saved, so a restart doesn't bring a dish back.

## Try it
Build it with `stet build`, and start it with the sample menu:

    COOKS=ann:5d1f0c8e7a3b49e6 tmp/main --listen 127.0.0.1:7000 --menu menu.json --data data

`COOKS` has a `name:token` for each cook, with commas between them. For real use, make each token
from 16 random bytes. Connect a screen, as with `nc 127.0.0.1 7000`, and type the line after `>`:

    > SUB label:vegan
    AVAILABLE label:vegan tomato-soup labels=vegan,vegetarian,gluten-free,nut-free
    AVAILABLE label:vegan green-pasta labels=vegan,vegetarian
    AVAILABLE label:vegan risotto labels=vegan,vegetarian,gluten-free
    AVAILABLE label:vegan sorbet labels=vegan,vegetarian,gluten-free,nut-free
    OK

On a second connection, be the cook:

    > COOK 5d1f0c8e7a3b49e6
    OK
    > OUT basil oat-cream
    OK

The screen hears this. The pasta now has dairy cream, so it stays on a vegetarian screen but not here.

    ALTERED label:vegan tomato-soup labels=vegan,vegetarian,gluten-free,nut-free swapped= without=basil
    OFF label:vegan green-pasta
    ALTERED label:vegan risotto labels=vegan,vegetarian,gluten-free swapped=basil:rocket without=

## The protocol
A request is one line of up to 4,096 bytes. Its reply is `OK` or `ERR reason`, after any other lines.
A topic is `section:NAME` or `label:NAME`, and a connection can subscribe to several.

| Request | What it does |
|-|-|
| `SUB topic` | Sends a notice for each of the topic's dishes, and another whenever one changes |
| `UNSUB topic` | Stops those notices |
| `PING` | Nothing. Like any reply, its `OK` comes after the notices for all that was confirmed before |
| `SHORTAGES` | Sends `SHORT name since` for each shortage, with the time in UTC |
| `COOK token` | Signs in as a cook |
| `OUT name…` | For cooks: these ingredients or sauces have run out |
| `BACK name…` | For cooks: these are back |

Each notice replaces the last one for its topic and dish. Its lists have commas, and may be empty.

| Notice | What it means |
|-|-|
| `AVAILABLE topic dish labels=…` | It's made as usual |
| `ALTERED topic dish labels=… swapped=usual:substitute,… without=…` | It's made with these changes, and has only these labels |
| `OFF topic dish` | Don't offer it here. It can't be made, or it has lost this topic's label |

A screen should send `PING` now and then. If it gets no reply or loses its connection, it should stop
trusting what it shows, and subscribe again. An ordering page can `PING` just before it takes an order.

| `ERR` | Why |
|-|-|
| `bad`, `missing NAME`, `cooks-only` | The arguments are malformed, the menu has no such name, or you haven't signed in. Nothing changed |
| `down` | The disk failed, so the change may not be saved. It's safe to send it again |
| `unknown`, `too-long`, `denied`, `try-later`, `full` | It isn't a command, the line is too long, the token is wrong, a public address has tried too many (see below), or the broker is full. The connection closes |

Anyone who can connect may subscribe, and nothing is encrypted, so keep it on a network that you trust.

**On a restaurant's own network, nothing limits how many tokens a client may try.** A wrong one gets
`ERR denied` and closes the connection, but the client can connect again at once. Only a public address
ever gets `try-later`: after 30 wrong tokens, it has one more try every 2 seconds. Even there, a token of
16 bytes or more is always checked. So it's a long, random token that keeps strangers out. The broker
accepts a shorter one, and warns of it in the log.

## The menu file
Start from menu.json. To change the menu, edit the file and restart. The broker won't start if the
file has a mistake, such as an unknown name, or a dish with a label that its usual recipe breaks.
- `labels` lists the dietary labels, and `ingredients` lists the ones that each ingredient suits.
  An ingredient breaks every label that it doesn't list.
- Each of the `sauces` and `dishes` has `needs`, and may have `garnishes`. Each part in those is a
  list of choices: the usual one, and then its substitutes, best first. A choice is an ingredient
  or a sauce, and a sauce can use only the sauces above it.
- A dish has a `section`, and the `labels` that it's sold under.
- A name has 1 to 40 lower-case letters, digits and hyphens. The file can have 32 MiB, 32 labels,
  5,000 ingredients, 1,000 sauces and 1,000 dishes. A part can have 8 choices, and a recipe 250
  parts, counting those of its sauces.

## What's proved
For any menu and any shortages (src/kitchen.stet and src/board.stet, in the terms of
src/recipe_rules.stet):
- A dish is offered exactly when each required part has an available choice, at every depth of sauce.
- It has exactly those of its labels that nothing on its plate breaks, and a label's screen is
  offered it only while it has that label.
- No substitute that a notice names has run out, or breaks one of the notice's labels. Nothing is
  said to be swapped or left off while it's available.
- A new subscriber gets a notice for each of its dishes. After that, it gets one exactly when what it
  should show for one of those has changed, and never for another dish.

Those cover deciding what the notices are. The rest is only tested:
- that a notice lists all of a dish's changes, which is compared with a plain model on random menus
- reading the menu file, and writing the notices as text
- that notices are made from the latest shortages and reach their screens, including slow ones, and
  ones that subscribe while cooks publish
- that only cooks can publish, and that what got `OK` survives a crash or a power cut
- a menu with the most dishes and parts allowed, and 500 screens (test/run.py). There, a shortage
  holds up the broker for about a tenth of a second.

That no sauce goes into itself is checked when the menu is read.
