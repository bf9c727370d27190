# Reviews

## 2027-01-07, at dd343e8
One bug, which needs the largest menu and a rush. I saw no wrong notice, count or reply to an order or a
cancel, apart from its `ERR down`.

### Bug: the memory that README.md advises isn't enough, and a cook's shortage is refused
**Input.** Start with `STET_MEMORY=600M` and the 1,000-dish menu that test/rush.py writes.
1. A cook sends `OUT` for the 2,500 usual ingredients.
2. A till places 10,000 orders for one plate of the first dish, each with 98 labels, as in that script.
3. The cook sends `COUNT name 9999` for that dish's sauce and its 249 substitutes.
4. For 100 seconds, 200 till connections each send such orders, one at a time, and cancel every other
   one. The cook sends `OUT` and `BACK` for the second sauce, and waits a second after each pair.

**The right answer.** Every request gets `OK`. Under Orders, README.md describes this menu with 250
counted parts and 200 tills, and says that it peaks at 510 MB, "so allow it 600 MB for such a menu".

**What it did.** 5,133 of 5,727 orders got `ERR down`, and so did 2 of the cook's 15 `OUT`s. The log said
"memory is full, so nothing was saved". Other runs:

| Change | Result |
|-|-|
| No cook in step 4 | 5,634 of 6,258 orders got `ERR down` |
| No cook in step 4, and no step 2 either | 507 of 1,784 orders got `ERR down` |
| `STET_MEMORY=500M`, for 150 seconds | Nearly all orders got `ERR down`, and 9 tills lost their connections |
| `STET_MEMORY=1000M` | 383 of 1,715 orders got `ERR down`, and the cook waited up to 14 seconds |
| `STET_MEMORY=6G` | All got `OK`, and the process peaked at 1.8 GB |

### For the owner to decide
I saw each of these. They follow the tickets, README.md or NOTES.md, or come from the store, but could hurt.
1. **A counted sauce that was made with dairy can be sold as vegan.** Send `OUT oat-cream` and
   `COUNT green-cream 4`. The pasta now has cream, and a vegan order gets `ERR not vegan`. After
   `BACK oat-cream`, `ORDER a1 green-pasta 3 vegan` is taken from those same four portions. Labels go by
   how a sauce would be made now, which is only safe if cooks never count a sauce that's already made.
   A till can set it off too, by cancelling the order that took the last oat cream.
2. **A recount makes a cancel give nothing back** (the open question in NOTES.md). After an order, a
   `COUNT`, `OUT` or `BACK` for its name leaves `CANCEL` with a bare `OK`, just like a repeat. The ticket
   has no such exception. It errs toward unsold food, and nobody is told to count again.
3. **A cancel that arrives before its order isn't remembered.** `CANCEL a1` gets `ERR missing a1`, and a
   later `ORDER a1 sorbet 2` is taken. So a till that gives up on a lost reply has to resend the order,
   and cancel once that's answered. README.md doesn't say so.
4. **One till can push another's orders out of the latest 10,000.** It took `bar` three seconds. `web`'s
   cancel then got `ERR missing`, and its retry of a cancelled order took portions again.
5. **Shortages can be lost at a start, with just a line in the log.** After a kill, a `state.1` whose
   last few hundred bytes were cut off, as by a bad copy, opened without its latest confirmed shortages,
   even with `DATA_THERE=1`. After a clean stop, such a file is refused. A mistyped `--data` without
   `DATA_THERE=1` starts with nothing out.
6. **A rename in the wrong order puts a dish back,** as README.md warns. With `oat-cream` out, adding
   `oat-milk` and changing the recipe in one edit lets a vegan pasta be ordered.
7. **Nothing slows token guessing on the local network.** 2,000 wrong tokens took 0.3 seconds.
8. **On the largest menu, each order for something counted takes 0.15 seconds** once its 2,500
   substitutes are in use, even with no screens. An uncounted one takes 2 to 4 ms. On a 100-dish menu
   with everything counted, it took 3 ms.

### What else I tried, and found right
- 60,000 random requests on 150 random menus, with kills and restarts, against a model of my own. It
  compared every reply, notice, count and shortage.
- 40 tills ordering and cancelling while the broker was killed or stopped, 12 times. Every portion came
  back exactly once.
- The edges of numbers, ids, line lengths and the latest 10,000. Lines that were cut off, split around a
  notice or sent together, with odd spaces or bytes. Odd and nearly equal names in `TILLS`.
- Data from the last build without `CANCEL`, and going back to that build. A data folder reached through
  a link, opened twice, or removed or replaced while in use.
- 3,000 screens, strangers flooding `SUB`, silent connections, and a cook publishing after one till's
  orders had filled the memory.

I didn't try a real power cut, a full disk or a public address.

## 2027-01-07, a second look, at d80a9cb
One bug, which needs the largest menu and less memory than README.md advises. I saw no wrong notice or
count, and lost nothing that had got `OK`. The code is the same as above, so that bug is still open too.

### Bug: once orders have filled the memory, nobody can use the broker, even after a restart
**Input.** Start with `STET_MEMORY=400M` and the 1,000-dish menu that test/rush.py writes. There's no
rush, and nothing is counted.
1. A cook sends `OUT` for the 2,500 usual ingredients, and a screen subscribes to the third dish's section.
2. One till sends 10,000 orders, one at a time, for one plate of the first dish, each with 98 labels.
   About 9,740 are taken, and the rest get `ERR down`.
3. The cook sends `OUT` for the third sauce.
4. Restart with the same settings, connect, and send `PING` or `COOK`.

**The right answer.** In step 3, the cook gets `OK` and the screen gets `OFF`, or else the cook gets
`ERR down`. NOTES.md says that when memory fills up, shortages use the reserve and then get `ERR down`.
In step 4, the broker answers, or refuses to start. README.md advises 600 MB, and warns that connections
were dropped with 300 MB, but not that the broker stays that way.

**What it did.** The shortage was saved, but the cook's connection was reset with no reply. The screen and
the till were closed too, and a minute later a new connection's `PING` still got no reply. After each
restart it printed `listening`, and then closed every connection without a line, logging "task stopped:
Memory". So no request could put it right. It served again with `STET_MEMORY=600M`, with the shortage kept.

With 300M, orders with no labels were enough. It didn't happen with 450M or 600M, or on a 300-dish menu
whose orders had filled 32M or 48M.

### For the owner to decide
I saw each of these. They follow the tickets, README.md or NOTES.md, but could hurt.
1. **While the disk fails, a vegan screen goes on offering a dish that the cook has tried to take off.**
   On a simulated disk, `OUT oat-cream` got `ERR down` for five minutes. All that time `PING` got `OK`, and
   `SUB label:vegan` gave the pasta as `AVAILABLE`. Only the cook and the log are told, so a screen has no
   reason to stop trusting what it shows.
2. **A name and a token that are swapped are accepted if the name has 16 bytes.** With
   `COOKS=abcdefgh12345678:annabelle-robertson`, or the same slip in JSON, the broker starts. Anyone can
   then sign in with `COOK annabelle-robertson`, and each shortage logs the intended token as the name.
3. **A screen that reads at full speed can be closed as too slow.** On the largest menu, with its
   substitutes in use and five tills ordering a counted dish without a pause, all three tries at a label's
   `SUB` were reset partway. With one such till, two of three were. With an order a second, none was, and
   a screen that had already subscribed kept its connection at each pace.
4. **A stranger can hold up every cook by subscribing.** On the largest menu, 500 connections from one
   address each followed all 1,000 sections. A cook's request just after a change then waited 3 to 6
   seconds, rather than a hundredth of a second.

### What else I tried, and found right
- About 40 odd values of `COOKS`, 20 odd menu files (one of exactly 32 MiB), and a dozen odd paths for
  `--menu` and `--data`. No refusal showed a token.
- Menus of other shapes at the limits: sauces 249 deep, eight choices in every part, and dishes with 250
  parts of their own. The slowest order took 1.6 seconds.
- A million orders and their cancels on the sample menu, with 55,000 screens coming and going. It stayed
  at 12 MB, and every portion came back.
- 300 dishes with every ingredient counted, 50 tills and 50 screens, in 128M. Nobody was refused or closed.
- Removing, emptying and flipping a bit in each data file, after a kill and after a clean stop. With
  `DATA_THERE=1`, each start either was refused or had all of the shortages and counts.
- Eight deploys by `STET_TAKE_OVER` while tills ordered and cancelled, and a rename whose shortage arrived
  during one. Data from the last build without counts, and going back to that build.
- A real write failure, from a limit on file size. In simulation: a full disk with 10,000 saved orders, two
  cooks' same `OUT` on a slow disk, and the clock moved 20 years each way.
- A refused start that lists 6,000 names into a slow pipe, a minute of requests sent together, and a
  client that closes its own side early.

I didn't try a real power cut, a real full disk or a public address.
