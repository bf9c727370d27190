# Sold Out Menu Notices

A TCP broker for a restaurant. Cooks say what has run out or come back. The broker follows the
recipes through sauces, garnishes and substitutes, and tells each menu screen which of its dishes
are now available, altered or off. Cooks can also count the last portions, which ordering pages then
take, and give back if they cancel. Shortages, counts, orders and cancels are saved, so a restart doesn't
bring a dish back.

## Try it
Build it with `stet build`, and start it with the sample menu:

    COOKS=ann:5d1f0c8e7a3b49e6 TILLS=web:9c2e41b7d0a85f36 \
      tmp/main --listen 127.0.0.1:7000 --menu menu.json --data data

`COOKS` has a `name:token` for each cook, with commas between them. It can also be a JSON object,
as in `{"token":"name"}`, and `{}` means no cooks. For real use, make each token from 16 random bytes,
written in hex. A token must have 16 to 4,091 bytes of UTF-8, with no spaces or ASCII control characters,
so that it's hard to guess and fits in a `COOK` line. Otherwise the broker exits with 2, and its error
shows no token and no name.

`TILLS` does the same for ordering pages, with the same forms and rules. Without it, there are no tills.
A token can't be in both.

After the first start, set `DATA_THERE=1`, or a wrong `--data` starts the broker with nothing out.

Connect a screen, as with `nc 127.0.0.1 7000`, and type the line after `>`:

    > SUB label:vegan
    AVAILABLE label:vegan tomato-soup labels=vegan,vegetarian,gluten-free,nut-free
    AVAILABLE label:vegan green-pasta labels=vegan,vegetarian
    AVAILABLE label:vegan risotto labels=vegan,vegetarian,gluten-free
    AVAILABLE label:vegan sorbet labels=vegan,vegetarian,gluten-free,nut-free
    OK

On a second connection, be the cook:

    > COOK 5d1f0c8e7a3b49e6
    OK
    > OUT basil oat-cream
    OK

The screen hears this. The pasta now has dairy cream, so it stays on a vegetarian screen but not here.

    ALTERED label:vegan tomato-soup labels=vegan,vegetarian,gluten-free,nut-free swapped= without=basil
    OFF label:vegan green-pasta
    ALTERED label:vegan risotto labels=vegan,vegetarian,gluten-free swapped=basil:rocket without=

Have the cook send `COUNT lemon 3`, and the screen's line for the sorbet ends with `left=3`. On a third
connection, be a till:

    > TILL 9c2e41b7d0a85f36
    OK
    > ORDER a1 sorbet 2 vegan
    TAKEN a1 labels=vegan,vegetarian,gluten-free,nut-free swapped= without=
    OK
    > ORDER a2 sorbet 2
    ERR only 1
    > CANCEL a1
    LEFT lemon 3
    OK

## The protocol
A request is one line of up to 4,096 bytes. Its reply is `OK` or `ERR reason`, after any other lines.
A topic is `section:NAME` or `label:NAME`, and a connection can subscribe to several.

| Request | What it does |
|-|-|
| `SUB topic` | Sends a notice for each of the topic's dishes, and another whenever one changes |
| `UNSUB topic` | Stops those notices |
| `PING` | Nothing. Like any other, its `OK` comes after the notices for all that was confirmed before |
| `SHORTAGES` | Sends `SHORT name since` for each shortage, with the time in UTC |
| `COUNTS` | Sends `LEFT name n` for each count, in name order |
| `COOK token` | Signs in as a cook |
| `TILL token` | Signs in as a till |
| `OUT name…` | For cooks: these ingredients or sauces have run out. It ends their counts |
| `BACK name…` | For cooks: these are back. It ends their counts too |
| `COUNT name n` | For cooks: this one has n unsold portions, from 0 to 9999. It replaces any count or shortage, and 0 is the same as `OUT` |
| `ORDER id dish plates label…` | For tills: takes 1 to 99 plates, if the dish has these labels now (see Orders) |
| `CANCEL id` | For tills: cancels one of its orders, and sends `LEFT name n` for each count that rose (see Cancels) |

Each notice replaces the last one for its topic and dish. Its lists have commas, and may be empty.

| Notice | What it means |
|-|-|
| `AVAILABLE topic dish labels=…` | It's made as usual |
| `ALTERED topic dish labels=… swapped=usual:substitute,… without=…` | It's made with these changes, and has only these labels. Both lists can be empty if it has lost a label to a counted sauce |
| `OFF topic dish` | Don't offer it here. It can't be made, or it has lost this topic's label |

If anything on a dish's plate is counted, its `AVAILABLE` or `ALTERED` notice ends with ` left=N`. That's
the smallest of those counts, which is how many more can be made just this way.

A screen should send `PING` now and then. If it gets no reply or loses its connection, it should stop
trusting what it shows, and subscribe again. An ordering page should sell only what gets `TAKEN`.

| `ERR` | Why |
|-|-|
| `bad`, `missing NAME`, `cooks-only`, `tills-only` | The arguments are malformed, the menu has no such name or the till no such order, or you haven't signed in as one of those. Nothing changed |
| `reused`, `cancelled`, `off`, `not LABEL`, `only N` | An order was refused (see Orders). Nothing changed |
| `down` | The disk failed or memory ran out, so the change may not be saved. It's safe to send it again, except that a `COUNT` must leave out whatever has been sold since |
| `unknown`, `too-long`, `denied`, `try-later`, `full` | It isn't a command, the line is too long, the token is wrong, a public address has tried too many (see below), or there's no room for another connection from your address. The connection closes |

Anyone who can connect may subscribe, and nothing is encrypted, so keep it on a network that you trust.

**On a restaurant's own network, nothing limits how many tokens a client may try.** A wrong one gets
`ERR denied` and closes the connection, but the client can connect again at once. Only a public address
ever gets `try-later`: after 30 wrong tokens, it has one more try every 2 seconds. Even there, a token of
16 bytes or more is always checked. So it's a long, random token that keeps strangers out. The broker
checks a token's length at startup, but can't tell whether it's random.

### Counted sauces
A sauce's portions stay as they were made. So when a cook counts one, the broker notes the labels that it
suits as it would be made just then. If it can't be made, those are the labels that all of its choices
suit, at every depth. A dish with that sauce on its plate has a label only if it was noted, and if the
dish would also have it when made from scratch now. After `OUT oat-cream`, `COUNT green-cream 4` and
`BACK oat-cream`, the pasta still isn't vegan:

    ALTERED section:mains green-pasta labels=vegetarian swapped= without= left=4

The note lasts through orders, cancels and restarts. A recount while portions are left can lose labels,
and never gains one.

**To declare a fresh batch,** clear away the old one, and send `BACK green-cream` and then
`COUNT green-cream 8`. `OUT` or a count of 0 ends the note too, and is safer than `BACK` if the new batch
has dairy, since nothing is sold in between. A count after the sauce has sold out starts afresh.

**The broker can't know what went into a sauce that isn't counted, or that's counted after its
ingredients changed.** It takes those to be made from what's in stock. So count a sauce as soon as it's
made, before any `BACK` for its ingredients.

A sauce that was counted before the broker kept notes goes by all of its choices. Such a broker refuses
the data once this one has saved a note.

### Orders
All of an order's plates are made the way that the dish is offered at that moment. The reply gives that
way, as `TAKEN id labels=… swapped=… without=…` and then `OK`. Each plate takes one portion of each
counted ingredient and sauce that goes into it, however often the name appears. Whatever reaches 0 is
out from then on. A counted sauce still needs its ingredients.

A refused order gets the first of these that applies:
1. `ERR bad`: it's malformed. An id is spelled like a name.
2. `ERR tills-only`: no till has signed in on this connection.
3. `ERR reused`: this till has used the id for another dish, number of plates or list of labels. If it's
   the same order, but has been cancelled, it gets `ERR cancelled`.
4. `ERR missing NAME`: the menu has no such dish or label. It names the first.
5. `ERR off`: the dish can't be made.
6. `ERR not LABEL`: the dish doesn't have this label now. It names the first.
7. `ERR only N`: there are only N left.

A till that loses its reply, or gets `ERR down`, should send the same order again. If it was confirmed,
it takes nothing more, and unless it has been cancelled it gets the first reply, whatever has changed
since. Ids belong to the till's name. The broker remembers the latest 10,000 confirmed orders, and
takes an older id for a new order.

### Cancels
`CANCEL id` cancels the whole of one of this till's confirmed orders. The portions that it took go back
on sale, so counts rise and what had sold out returns. After any notices, the reply gives `LEFT name n`
for each count that rose, in name order, and then `OK`.

**A cook's later word stands.** If a cook has sent `OUT`, `BACK` or `COUNT` for a name since the order,
the cancel leaves that name as it is, and gives back the others. To sell those portions, count again.

A repeat changes nothing and gets just `OK`, so a till that loses its reply, or gets `ERR down`, should
send it again. A cancelled order keeps its id, and its place among the latest 10,000.

A refused cancel gets the first of these that applies:
1. `ERR bad`: it's malformed.
2. `ERR tills-only`: no till has signed in on this connection.
3. `ERR missing ID`: the broker remembers no such order from this till.

An order that was saved before the broker had `CANCEL` can be cancelled, but gives nothing back. Such a
broker refuses the data once this one has saved a cancel, or an order for something that's counted.

## Memory
`STET_MEMORY`, as in `STET_MEMORY=600M`, limits the broker's memory. Without it, the limit is the
container's or the machine's. The latest 10,000 orders are kept in memory, each with its reply.

**Allow 600 MB for the largest menu.** That was measured with 10,000 of the longest orders saved, all 250
of their dish's parts counted, and 200 tills ordering and cancelling. Every request got `OK`, and the
broker peaked at 380 MB. The sample menu runs in 16 MB.

The broker keeps room for the most that the menu could ever need to serve cooks and screens. New orders
get `ERR down` before they would take any of it, and go on getting that until the limit is raised. On the
largest menu, 400 MB holds about 6,600 of the longest orders.

If the menu and the saved data don't leave that room, the broker exits with 2 before it listens. Its
error names `STET_MEMORY`, and no shortage, count or order changes. The largest menu needs about 125 MB
with no orders. It has to load the data to find that out, so a container that's smaller than the data
may kill it first.

## The menu file
Start from menu.json. To change the menu, edit the file and restart. The broker won't start if the
file has a mistake, such as an unknown name, or a dish with a label that its usual recipe breaks.
- `labels` lists the dietary labels, and `ingredients` lists the ones that each ingredient suits.
  An ingredient breaks every label that it doesn't list.
- Each of the `sauces` and `dishes` has `needs`, and may have `garnishes`. Each part in those is a
  list of choices: the usual one, and then its substitutes, best first. A choice is an ingredient
  or a sauce, and a sauce can use only the sauces above it.
- A dish has a `section`, and the `labels` that it's sold under.
- A name has 1 to 40 lower-case letters, digits and hyphens. The file can have 32 MiB, 32 labels,
  5,000 ingredients, 1,000 sauces and 1,000 dishes. A part can have 8 choices, and a recipe 250
  parts, counting those of its sauces.

### Dropping or renaming something that's out or counted
The broker won't start if something that's out or counted is neither an ingredient nor a sauce in the
file, since it can't tell a rename from a removal. It lists those names on standard error and exits
with 2, and the data stays as it was. Put the old file back, and follow these steps in order. If you no
longer have it, undo any rename throughout, and list any dropped name in `ingredients`, as `"lemon": []`.

If it's counted, or orders took the last of it, first have a cook mark it `OUT`, so that no order takes
it and no cancel brings it back along the way. After a rename, `COUNT` it under its new name. That
declares a fresh batch, so don't rename a sauce while portions are left that lack one of its usual labels.

To drop `lemon` while it's out:
1. Take it out of every recipe, and remove the dishes and sauces that can't be made without it. Where a
   substitute becomes the usual choice, remove the dish's labels that it breaks. Keep `lemon` in
   `ingredients`, and restart.
2. Have a cook send `BACK lemon`. No recipe uses it, so no screen hears of that.
3. Remove it from `ingredients`, and restart.

To rename `oat-cream` to `oat-milk` while it's out:
1. Add `oat-milk` to `ingredients`, with the same labels. Leave the recipes alone, and restart.
2. Have a cook send `OUT oat-milk`, and wait for its `OK`. Its time in `SHORTAGES` starts from now.
3. Change every recipe to use `oat-milk`. Keep `oat-cream` in `ingredients`, and restart.
4. Have a cook send `BACK oat-cream`. No recipe uses it, so no screen hears of that.
5. Remove `oat-cream` from `ingredients`, and restart.

**Don't change the recipes before step 2.** With both names in the file, the broker would start and take
`oat-milk` to be in stock. If the real thing comes back or runs out again along the way, cooks should
name both in their `BACK` or `OUT`. The steps are the same for a sauce, with `sauces` in place of
`ingredients`, and its copy goes right below it.

## What's proved
These hold for any menu, shortages, counts and notes. src/menu_rules.stet, src/recipe_rules.stet and
src/order_rules.stet define the claims' terms. The proofs rely on Stet's libraries, such as the store,
doing what they say.

They cover what the broker decides, and not the whole way from a request to its reply. For every command,
these are only tested: reading its line, that a good request isn't turned away before it's decided, which
`ERR` a refusal gets, and that the reply is put together and delivered.

**The menu** (src/menu_file.stet)
- A menu that's accepted has just the file's ingredients, sauces and dishes, with every need, garnish
  and label, and each part's choices in the chef's order. An ingredient breaks each label that it
  doesn't list.
- No two dishes share a name, and nor do two ingredients or sauces. A dish's labels are all among the
  menu's, and its usual recipe breaks none of them.

The proof starts once the JSON has been decoded. Decoding it, and accepting every good file, are only
tested.

**The dishes** (src/kitchen.stet)
- A dish is offered exactly when each required part has an available choice, at every depth of sauce.
- It has exactly those of its labels that nothing on its plate breaks, and that are in the note of each
  counted sauce on it.
- It lists every substitute that's in use and every garnish that's left off, and nothing else. The
  substitute is the first available choice, so it hasn't run out.
- It has no changes exactly when nothing that usually goes into it has run out.
- Its number left is the smallest count of anything on its plate. It has none if nothing there is counted.

A plate here is the dish as it would be made from scratch now. That the changes come once each, in the
recipe's order, is only tested.

**The counted sauces** (src/sauces.stet, src/cooks.stet and src/state.stet)
- A `COUNT` notes exactly the labels that the sauce suits as it would be made then, or that all of its
  choices suit if it can't be made. If portions were left, it leaves out those that their note lacked.
- No change gives a sauce a label that its note lacked while it stays counted.
- Orders and cancels leave every note alone. `OUT`, `BACK` and a count of 0 end just their own names' notes.

That a start notes the sauces in older data is only tested.

**The notices** (src/board.stet, src/screen.stet and src/protocol.stet)
- A notice gives those labels, changes and number left, and a label's screen is offered a dish only
  while it has that label.
- A new subscriber is due one notice for each of its dishes. When it catches up, it's due one for just
  those of its dishes that it should now show differently, in every one of its topics.
- A notice's line is the one in the table above, so a dish that has a change or has lost a label is never
  written as `AVAILABLE`.

The proof stops at which notices are due, and each one's text. That `SUB` and `UNSUB` reach the screen,
that a change wakes it to catch up, that it catches up before each reply, and that the lines are
delivered are only tested.

**Staying up to date** (src/state.stet and src/latest.stet)
- The data has a revision number, which never goes down, and rises with every change to the shortages,
  the counts or the notes.
- The screens share one list of what's on offer. Each list is worked out from the saved shortages,
  counts and notes, and is marked with their revision.
- A connection makes no list until it has asked to subscribe.
- A screen that catches up uses a list with the revision that's saved at that moment.

So a screen never catches up to a stale list. That last step is reasoned and not proved. It needs the
menu to stay the same while the broker runs, and `Board.new` to be the only way to make a list.

**The shortages and the menu** (src/main.stet, src/state.stet and src/cooks.stet)
- The broker only listens after a check of the saved shortages and counts, which passes exactly when each
  one is an ingredient or a sauce on the menu. An `OUT` or a `COUNT` only adds such names, an order
  only marks out what was counted, and a cancel only counts what was out or counted.
- The check finds every name that's missing, and no others.

That every connection is then given that same menu, that the error prints those names, its exit code,
and that a refused start keeps the shortages, their times and the counts are only tested.

**The cooks** (src/cooks.stet, src/talk.stet and src/main.stet)
- Apart from the notes that a start adds, the data is only changed by an `OUT`, a `BACK` or a `COUNT` on a
  connection where a cook has signed in, or by an `ORDER` or a `CANCEL` on one where a till has. Signing
  in succeeds exactly when the library finds the token among the cooks', or among the tills'.
- An `OUT` or a `BACK` succeeds only once the store has confirmed one change, which leaves all of its
  names out or back, ends their counts, and leaves the others as they were.
- A `COUNT` also succeeds only after one confirmed change. That leaves its name with that count, or out
  if it's 0, and the others as they were.
- No change leaves a name both out and counted.

Reading the tokens from `COOKS` and `TILLS`, and checking a topic or a `BACK`'s names against the menu,
are only tested.

**The orders** (src/orders.stet, src/tills.stet and src/state.stet)
- The broker decides to take a new order exactly when its dish is on the menu and can be made, has every
  label that the guest needs, and has enough of each counted name on its plate.
- Taking it uses one portion of each of those for each plate, and whatever reaches 0 is out. It leaves
  every other count and shortage alone. Its `TAKEN` line says how the dish was made just before.
- The decision, the portions and the reply are saved together. A refused order takes nothing, and nor
  does one whose id is remembered for its till. A repeat gets the saved reply unless the order was
  cancelled, and any other order with that id is refused.
- An order is kept until a fixed number of later ones have been taken. Until then it can only change by
  being cancelled, and that's never undone.

That the number is 10,000, that older orders are forgotten, and that a till's name is its token's are
only tested. So is telling two lists of labels apart.

**The cancels** (src/orders.stet, src/tills.stet and src/state.stet)
- The broker decides to accept a cancel exactly when it remembers that id under this till's name.
  Cancelling changes no other order, and a repeat or a refusal gives nothing back.
- A cancel that comes straight after its order gives back just the portions that the order took.
- However late it comes, it only gives back names that the order took. Each one that it gives back gains
  one portion for each plate, and is no longer out. It leaves the other counts and shortages alone.
- It never gives back a name that a cook has sent `OUT`, `BACK` or `COUNT` for since the order.
- The portions and the cancel are saved together.

These need the saved data to have come from this broker, or from one without `CANCEL`. That a late cancel
gives back every name that no cook has reported since is only tested. So are the `LEFT` lines and their
order, and that a count never ends up above what the cook counted.

For both orders and cancels, it's only tested that nothing else is changed in the same save. Given that,
races can't oversell or give portions back twice, since the store makes one change at a time. That step
is reasoned and tested, and not proved.

## What's checked as it runs
- That no sauce goes into itself, and the limits on names and sizes, when the menu is read.
- That each token has at least 16 bytes and is read back unchanged from a `COOK` or a `TILL` line,
  and that none is both a cook's and a till's, at each start.
- The rules about the revision, being out and counted, notes, and keeping orders, on every save, besides
  being proved.
- That no count rises above 9999, on every cancel.

## What else is tested
- The whole broker, from the menu file to the lines on the wire, against a plain version on random
  menus and requests (src/plain_broker.tests).
- That no screen is wrong at any of the steps above for dropping or renaming an ingredient.
- A refused start with all of the largest menu's 6,000 ingredients and sauces out, or counted
  (test/refused.py).
- Slow screens, and ones that subscribe while cooks publish.
- That fast and slow screens get all of the largest menu, and stay up to date, while tills order without
  a pause, even if each order sells out 250 dishes (test/joining.py).
- Orders and cancels that race each other, their own retries and a cook, and retries after a crash or
  a disk fault.
- Data that was saved by the last builds without `CANCEL` and without notes (test/before_cancels and
  test/before_notes).
- That 200 tills take just the counted portions of the largest menu, while a cook publishes, and that
  nobody is closed for waiting (test/rush.py). Their 600 orders took from 3 to 14 seconds. They then
  race 600 cancels, in about four, and one cancels an order that took 250 counted names.
- That 300 tills in a rush, and 60 other clients, are all served in 300 MB (test/crowd.py), and the rush
  that the advised memory was measured on (slow/long_rush.py, which isn't run with the other tests).
- That cooks and screens are served once orders have filled the memory, and after a restart
  (test/memory_full_of_orders.py), even with the least memory that the broker starts in (test/least_memory.py). The
  room that's kept for them comes from measured sizes, and nothing about it is proved.
- That 200 clients that stop reading don't stop a cook, with a large menu and 300 MB (test/stalled.py).
- That what got `OK` survives a crash or a power cut, and that a cook can still publish when other
  files have filled the disk.
- That the broker starts just when every token is allowed, that each one then signs its cook or till in,
  and that a refusal shows no token or name, on drawn tokens in both forms of `COOKS` and `TILLS`.
- What wrong tokens get, from local and public addresses, and that no token is logged or saved.
- A broker that's full, and that three greedy devices can't shut out a cook on a fourth (test/connection_limit.py).
- A menu with the most dishes and parts allowed, and 500 screens of ten dishes each (test/many_screens.py).
  There, a shortage holds up the broker for about a tenth of a second. It takes longer the more dishes
  the screens follow: 100 screens that each had all 32 labels took 1.5 seconds.
