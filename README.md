# Sold Out Menu Notices

When a restaurant's kitchen runs out of basil, somebody has to remember every dish that uses it. This
program does that. It's a small TCP server, called the broker, with three kinds of client:

- **Cooks** say what has run out, what has come back, and how many portions are left.
- **Screens** show a section of the menu, or the dishes with a dietary label such as vegan. The broker
  follows the recipes through sauces, garnishes and substitutes, and tells each screen which of its
  dishes are now available, altered or off.
- **Tills**, such as ordering pages, place orders that take the counted portions, and can cancel them.

The broker saves everything that it confirms, so a restart doesn't bring a dish back.

## Try it
In this folder, build the broker and start it with the sample menu:

    stet build
    COOKS=ann:5d1f0c8e7a3b49e6 TILLS=web:9c2e41b7d0a85f36 \
      tmp/main --listen 127.0.0.1:7000 --menu menu.json --data data

Each client below needs a terminal of its own. Connect it with `nc 127.0.0.1 7000`, or if you have no
`nc`, with this:

    bash -c 'exec 3<>/dev/tcp/127.0.0.1/7000; cat <&3 & cat >&3; kill $!'

Type the lines that follow a `>`, and the broker sends the others. First, be a screen for vegan dishes:

    > SUB label:vegan
    AVAILABLE label:vegan tomato-soup labels=vegan,vegetarian,gluten-free,nut-free
    AVAILABLE label:vegan green-pasta labels=vegan,vegetarian
    AVAILABLE label:vegan risotto labels=vegan,vegetarian,gluten-free
    AVAILABLE label:vegan sorbet labels=vegan,vegetarian,gluten-free,nut-free
    OK

On a second connection, be a cook who has run out of two things, and has lemon for three more plates:

    > COOK 5d1f0c8e7a3b49e6
    OK
    > OUT basil oat-cream
    OK
    > COUNT lemon 3
    OK

The screen hears the lines below. The pasta now has dairy cream, so it's off here, though it would stay on
a vegetarian screen.

    ALTERED label:vegan tomato-soup labels=vegan,vegetarian,gluten-free,nut-free swapped= without=basil
    OFF label:vegan green-pasta
    ALTERED label:vegan risotto labels=vegan,vegetarian,gluten-free swapped=basil:rocket without=
    AVAILABLE label:vegan sorbet labels=vegan,vegetarian,gluten-free,nut-free left=3

On a third connection, be a till. The screen's number of sorbets falls to 1, and then goes back to 3.

    > TILL 9c2e41b7d0a85f36
    OK
    > ORDER a1 sorbet 2 vegan
    TAKEN a1 labels=vegan,vegetarian,gluten-free,nut-free swapped= without=
    OK
    > ORDER a2 sorbet 2
    ERR only 1
    > CANCEL a1
    LEFT lemon 3
    OK

Stop the broker with Ctrl-C. To try this again from the start, remove the folder `data`.

## Running it
| Setting | What it's for |
|-|-|
| `--listen HOST:PORT` | This is where all clients connect. |
| `--menu FILE` | This has the recipes (see The menu file). |
| `--data DIR` | The broker saves its data in this folder, which is `data` by default. |
| `COOKS` | This has a `name:token` for each cook, with commas between them. It can also be a JSON object, as in `{"token":"name"}`, and `{}` means no cooks. |
| `TILLS` | This does the same for tills. Without it, there are none. |
| `DATA_THERE=1` | Set this after the first start. Otherwise a wrong `--data` starts the broker with nothing out. |
| `STET_MEMORY` | This limits the broker's memory (see Memory). |

For real use, make each token from 16 random bytes, written in hex. A token must have 16 to 4,091 bytes of
UTF-8, with no spaces or ASCII control characters, and can't be both a cook's and a till's. Otherwise the
broker doesn't start, and its error shows no token and no name.

Anyone who can connect may subscribe, and nothing is encrypted, so keep the broker on a network that you
trust. **On a restaurant's own network, nothing limits how many tokens a client may try,** since one stuck
tablet could then lock out the kitchen. A public address that has tried 30 wrong tokens gets one more try
every 2 seconds, but even there, a token of 16 bytes or more is always checked. So it's a long, random
token that keeps strangers out, and the broker can't tell whether yours is random.

| Exit code | What it means |
|-|-|
| 0 | The broker was stopped with SIGTERM or Ctrl-C. |
| 1 | Something failed that isn't listed below, as when the port is in use. |
| 2 | A setting or the menu has a mistake, the menu lacks something that's out or counted, or there's too little memory. |
| 3 | Another broker is using the data folder. |
| 4 | The saved data is damaged. |

## The protocol
A request is one line of up to 4,096 bytes. Its reply is `OK` or `ERR reason`, after any other lines.
A topic is `section:NAME` or `label:NAME`, and a connection can subscribe to several.

| Request | What it does |
|-|-|
| `SUB topic` | Sends a notice for each of the topic's dishes, and another whenever one changes |
| `UNSUB topic` | Stops those notices |
| `PING` | Does nothing. Like every reply, its `OK` follows the notices for all changes that were confirmed before it |
| `SHORTAGES` | Sends `SHORT name since` for each shortage, with the time in UTC |
| `COUNTS` | Sends `LEFT name n` for each count, in name order |
| `COOK token` | Signs in as a cook |
| `TILL token` | Signs in as a till |
| `OUT name…` | For cooks: these ingredients or sauces have run out. It ends their counts |
| `BACK name…` | For cooks: these are back. It ends their counts too |
| `COUNT name n` | For cooks: this one has n unsold portions, from 0 to 9999. It replaces any count or shortage, and 0 is the same as `OUT` |
| `ORDER id dish plates label…` | For tills: takes 1 to 99 plates, if the dish has these labels now (see Orders) |
| `CANCEL id` | For tills: cancels one of its orders, and sends `LEFT name n` for each count that rose (see Cancels) |

A notice is a line that tells a screen about one dish. It replaces the last one for that topic and dish.
Its `labels`, `swapped` and `without` have commas between their entries, and may be empty.

| Notice | What it means |
|-|-|
| `AVAILABLE topic dish labels=…` | It's made as usual |
| `ALTERED topic dish labels=… swapped=usual:substitute,… without=…` | It's made with these changes, and has only these labels. `swapped` and `without` can both be empty if it has lost a label to a counted sauce |
| `OFF topic dish` | Don't offer it here. It can't be made, or it has lost this topic's label |

If anything on a dish's plate is counted, its `AVAILABLE` or `ALTERED` notice ends with ` left=N`. That's
the smallest of those counts, which is how many more can be made just this way.

A screen should send `PING` now and then. If it gets no reply or loses its connection, it should stop
trusting what it shows, and subscribe again. An ordering page should sell only what gets `TAKEN`.

| `ERR` | Why |
|-|-|
| `bad`, `missing NAME`, `cooks-only`, `tills-only` | The arguments are malformed, the menu has no such name or the till no such order, or you haven't signed in as one of those. Nothing changed |
| `reused`, `cancelled`, `off`, `not LABEL`, `only N` | An order was refused (see Orders). Nothing changed |
| `down` | The disk failed or memory ran out, so the change may not be saved. It's safe to send it again, except that a `COUNT` must leave out whatever has been sold since |
| `unknown`, `too-long`, `denied`, `try-later`, `full` | It isn't a command, the line is too long, the token is wrong, a public address has tried too many (see Running it), or there's no room for another connection from your address. The connection closes |

### Counted sauces
A sauce's portions stay as they were made. So when a cook counts one, the broker notes the labels that it
suits as it would be made just then. If it can't be made, those are the labels that all of its choices
suit, at every depth. A dish with that sauce on its plate has a label only if it was noted, and if the
dish would also have it when made from scratch now. After `OUT oat-cream`, `COUNT green-cream 4` and
`BACK oat-cream`, the pasta still isn't vegan:

    ALTERED section:mains green-pasta labels=vegetarian swapped= without= left=4

The note lasts through orders, cancels and restarts. A recount while portions are left can lose labels,
and never gains one.

**To declare a fresh batch,** clear away the old one, and send `BACK green-cream` and then
`COUNT green-cream 8`. `OUT` or a count of 0 ends the note too, and is safer than `BACK` if the new batch
has dairy, since nothing is sold in between. A count after the sauce has sold out starts afresh.

**The broker can't know what went into a sauce that isn't counted, or that's counted after its
ingredients changed.** It takes those to be made from what's in stock. So count a sauce as soon as it's
made, before any `BACK` for its ingredients.

### Orders
All of an order's plates are made the way that the dish is offered at that moment. The reply gives that
way, as `TAKEN id labels=… swapped=… without=…` and then `OK`. Each plate takes one portion of each
counted ingredient and sauce that goes into it, however often the name appears. Whatever reaches 0 is
out from then on. A counted sauce still needs its ingredients.

A refused order gets the first of these that applies:
1. `ERR bad`: it's malformed. An id is spelled like a name.
2. `ERR tills-only`: no till has signed in on this connection.
3. `ERR reused`: this till has used the id for another dish, number of plates or list of labels. If it's
   the same order, but has been cancelled, it gets `ERR cancelled`.
4. `ERR missing NAME`: the menu has no such dish or label. It names the first.
5. `ERR off`: the dish can't be made.
6. `ERR not LABEL`: the dish doesn't have this label now. It names the first.
7. `ERR only N`: there are only N left.

A till that loses its reply, or gets `ERR down`, should send the same order again. If it was confirmed,
it takes nothing more, and unless it has been cancelled it gets the first reply, whatever has changed
since. Ids belong to the till's name, so two tokens with the same name are one till. The broker
remembers the latest 10,000 confirmed orders across all tills, and takes an older id for a new order.

### Cancels
`CANCEL id` cancels the whole of one of this till's confirmed orders. The portions that it took go back
on sale, so counts rise and what had sold out returns. After any notices, the reply gives `LEFT name n`
for each count that rose, in name order, and then `OK`.

**A cook's later word stands.** If a cook has sent `OUT`, `BACK` or `COUNT` for a name since the order,
even one that repeats what the broker already had, the cancel leaves that name as it is, and gives back
the others. To sell those portions, count again.

A repeat changes nothing and gets just `OK`, so a till that loses its reply, or gets `ERR down`, should
send it again. A cancelled order keeps its id, and its place among the latest 10,000.

A refused cancel gets the first of these that applies:
1. `ERR bad`: it's malformed.
2. `ERR tills-only`: no till has signed in on this connection.
3. `ERR missing ID`: the broker remembers no such order from this till.

## Memory
`STET_MEMORY`, as in `STET_MEMORY=600M`, limits the broker's memory. Without it, the limit is the
container's or the machine's. The latest 10,000 orders are kept in memory, each with its reply.

**Allow 600 MB for the largest menu.** That was measured with 10,000 of the longest orders saved, all 250
of their dish's parts counted, and 200 tills ordering and cancelling. Every request got `OK`, and the
broker peaked at 380 MB. The sample menu runs in 16 MB.

The broker keeps room for the most that the menu could ever need to serve cooks and screens. New orders
get `ERR down` before they would take any of it, and go on getting that until the limit is raised. On the
largest menu, 400 MB holds about 6,600 of the longest orders.

If the menu and the saved data don't leave that room, the broker exits with 2 before it listens. Its
error names `STET_MEMORY`, and no shortage, count or order changes. The largest menu needs about 125 MB
with no orders. It has to load the data to find that out, so a container that's smaller than the data
may kill it first.

## The menu file
Start from menu.json. To change the menu, edit the file and restart. The broker won't start if the
file has a mistake, such as an unknown name, or a dish with a label that its usual recipe breaks.
- `labels` lists the dietary labels, and `ingredients` lists the ones that each ingredient suits.
  An ingredient breaks every label that it doesn't list.
- Each of the `sauces` and `dishes` has `needs`, and may have `garnishes`. Each part in those is a
  list of choices: the usual one, and then its substitutes, best first. A choice is an ingredient
  or a sauce, and a sauce can use only the sauces above it.
- A dish has a `section`, and the `labels` that it's sold under.
- A name has 1 to 40 lower-case letters, digits and hyphens. The file can have 32 MiB, 32 labels,
  5,000 ingredients, 1,000 sauces and 1,000 dishes. A part can have 8 choices, and a recipe 250
  parts, counting those of its sauces.

### Dropping or renaming something that's out or counted
The broker won't start if something that's out or counted is neither an ingredient nor a sauce in the
file, since it can't tell a rename from a removal. It lists those names on standard error and exits
with 2, and the data stays as it was. Put the old file back, and follow these steps in order. If you no
longer have it, undo any rename throughout, and list any dropped name in `ingredients`, as `"lemon": []`.

If it's counted, or orders took the last of it, first have a cook mark it `OUT`, so that no order takes
it and no cancel brings it back along the way. After a rename, `COUNT` it under its new name. That
declares a fresh batch, so don't rename a sauce while portions are left that lack one of its usual labels.

To drop `lemon` while it's out:
1. Take it out of every recipe, and remove the dishes and sauces that can't be made without it. Where a
   substitute becomes the usual choice, remove the dish's labels that it breaks. Keep `lemon` in
   `ingredients`, and restart.
2. Have a cook send `BACK lemon`. No recipe uses it, so no screen hears of that.
3. Remove it from `ingredients`, and restart.

To rename `oat-cream` to `oat-milk` while it's out:
1. Add `oat-milk` to `ingredients`, with the same labels. Leave the recipes alone, and restart.
2. Have a cook send `OUT oat-milk`, and wait for its `OK`. Its time in `SHORTAGES` starts from now.
3. Change every recipe to use `oat-milk`. Keep `oat-cream` in `ingredients`, and restart.
4. Have a cook send `BACK oat-cream`. No recipe uses it, so no screen hears of that.
5. Remove `oat-cream` from `ingredients`, and restart.

**Don't change the recipes before step 2.** With both names in the file, the broker would start and take
`oat-milk` to be in stock. If the real thing comes back or runs out again along the way, cooks should
name both in their `BACK` or `OUT`. The steps are the same for a sauce, with `sauces` in place of
`ingredients`, and its copy goes right below it.

## Known limits
- A cancel that arrives before its order isn't remembered. So a till that has lost an order's reply must
  send the order again, and cancel once that's answered.
- One till can push another's orders out of the latest 10,000. A cancel for one of those gets
  `ERR missing`, and a retry is taken as a new order.
- While a cook's `OUT` gets `ERR down`, screens may go on offering the dish.
- A name and a token that are swapped in `COOKS` or `TILLS` are accepted if the name has 16 bytes or more,
  and the log then shows the token.
- After a kill, data that a bad copy has cut short opens without its last changes.
- On the largest menu, a shortage holds up the broker for about a tenth of a second, and for longer the
  more dishes the screens follow. 500 screens that each follow every section hold up a cook for three or
  four seconds.

## Data from earlier versions
An order that was saved before the broker had `CANCEL` can be cancelled, but gives nothing back. A sauce
that was counted before the broker noted labels keeps only those that all of its choices suit.

You can't always go back. A version without `CANCEL` refuses the data once this one has saved a cancel, or
an order for something that's counted. A version that didn't note labels refuses it once any are noted.

## What is proved, and what is only tested
Stet's compiler proves the rules in this list for every menu and every state of the kitchen. The proofs
rely on Stet's libraries, such as the one that saves the data, doing what they say.

- **The menu.** A menu that's accepted has just the file's ingredients, sauces and dishes, with their
  choices in the chef's order. No dish has a label that its usual recipe breaks. Decoding the JSON, and
  accepting every good file, are only tested.
- **The dishes.** A dish is offered exactly when everything that it requires has an available choice, at
  every depth of sauce. It has exactly those of its labels that nothing on its plate breaks, and that
  were noted for each counted sauce on it. Its substitutes, its missing garnishes and its number left are
  exact too. The order that they're listed in is only tested.
- **Counted sauces.** A `COUNT` notes just the labels described above, and nothing gives a sauce a lost
  label back while it stays counted. The labels that a start notes for older counts are only tested.
- **The screens.** A new subscriber is due one notice for each of its dishes, and after that, one for just
  those that it should now show differently. Each notice has the text in the table above, and a label's
  screen is offered a dish only while it has that label. That every change reaches the screens promptly,
  and that they're never told about an earlier state of the kitchen, is reasoned and tested.
- **The cooks.** Only a connection that has signed in as a cook can publish, and only one that has signed
  in as a till can order or cancel. An `OUT`, a `BACK` or a `COUNT` succeeds only once it's saved, and
  leaves other names alone. Nothing is ever both out and counted, and the broker doesn't listen unless
  everything that's out or counted is on the menu. Reading `COOKS` and `TILLS` is only tested.
- **Orders.** The broker decides to take a new order exactly when its dish can be made, has every label
  that the guest needs, and has enough portions left. The order takes just its own portions, and its
  `TAKEN` line says how the dish was made. A refusal takes nothing, and nor does a retry of an order
  that's remembered. That just the latest 10,000 are, and telling a retry's labels from different ones,
  are only tested.
- **Cancels.** A till can cancel only its own orders. A cancel gives back only portions that its order
  took, does so once at most, and never overrules a cook's later word. One that comes straight after its
  order gives all of them back. That a later one gives back all that it should is only tested. These
  proofs take the saved data to have come from this broker, or an earlier version of it.

The proofs cover what the broker decides, and not the whole way from a request to its reply. These are
only tested:
- The tests check that each request is read correctly, that a good one isn't turned away, that a refusal
  gets the right `ERR`, and that replies and notices arrive. They also compare the whole broker with a
  slow, plain version of it, on random menus and requests.
- They race orders, retries and cancels against each other and against cooks, to check that nothing is
  oversold or given back twice, and that nothing else changes when one is saved.
- They check on a simulated disk that whatever got `OK` survives a crash, a power cut or a full disk. They
  open data from earlier versions, and follow the steps above for dropping and renaming.
- They check which tokens are accepted, that each signs in under its own name, and that none is logged or
  saved.
- Scripts run the built broker on the largest menu, with hundreds of screens or tills, with clients that
  stop reading, and with its memory or its connections used up. Nothing about memory or speed is proved.

The broker checks the limits on names, sizes and tokens at each start, and that no count rises above 9999
on each cancel. To run the proofs and the tests, use `stet prove --thorough` and then
`stet test --thorough --scripts`.
