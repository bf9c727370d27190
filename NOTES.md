# Notes

## Open questions
None.

## Rules that must always hold
1. A dish is never offered or sold under a label that anything on its plate breaks, or that a counted
   sauce on it broke when it was counted. No order is taken without every label that the guest needs.
2. A dish is offered exactly when everything that it requires has an available choice, all the way down
   through its sauces, and can't be ordered otherwise. Nothing that has run out is on a plate.
3. A screen that has read all of its notices shows the menu as it is now, and it hears nothing when its
   own dishes are unaffected.
4. A shortage, a return, a count, an order or a cancel that got `OK` isn't lost, even in a power cut, and
   a start that's refused loses none.
5. Only a cook can publish a shortage, a return or a count. Only a till can order, and it can cancel only
   its own orders. A till causes a shortage only by taking the last portion that was counted, and ends
   only such a shortage.
6. Nothing is both out and counted. While the broker is serving, everything that's either is an
   ingredient or a sauce on its menu.
7. Every token that the broker starts with has at least 16 bytes, and signs in its cook or its till, but
   never both. A start that's refused gives away no token.
8. However tills race or repeat themselves, an order takes its portions exactly once while it's among the
   latest 10,000, and gives them back once at most. So confirmed orders never take more portions than a
   cook counted, apart from those that cancels gave back.
9. No number or pace of orders stops a cook from publishing a shortage, or a screen that keeps reading
   from hearing of it.

## Other rules
**Recipes**
- A dish can lose the labels that the menu gives it, and never gains another. Pesto made with sunflower
  seeds has no nuts, but the last batch did.
- The kitchen makes each dish one way for everybody. It uses the first choice that's available, even if
  that's an altered sauce, or a later choice would keep a label.
- A sauce that a cook marks `OUT` stays out until its own `BACK` or `COUNT`, whatever its ingredients do.
  A counted sauce keeps its count while an ingredient is missing.
- An ingredient or a sauce can be out or counted even if no recipe uses it. A dish can't, so give it an
  ingredient of its own for that.

**Counted sauces and changes to the menu**
- A sauce that's counted while it would be made from another counted sauce gets only the labels that were
  noted for that one. If it can't be made, that goes for each of its choices that has a note.
- A shortage or a note goes by its name, and outlasts changes to the menu, even if a sauce becomes an
  ingredient. A label that's added later wasn't noted, so that sauce's dishes lack it until a fresh batch.
- A sauce with no note that's counted, or that a cancel could bring back, is noted at the next start by
  all of its choices on that start's menu. That covers an ingredient that becomes a sauce. If those notes
  can't be saved, the broker doesn't start.
- A cancel gives back what the order took, even if the recipe has changed or the dish has left the menu.

**Requests**
- All the names in one `OUT` or `BACK` take effect together, so no screen sees a state in between.
- Repeating `OUT`, `COUNT name 0`, `BACK` or `UNSUB` gets `OK` and changes nothing, not even a shortage's
  time. Repeating `SUB` sends the topic's dishes again.
- A number is written in digits alone. It may have leading zeros, but no sign.
- A retry that reorders or repeats its order's labels gets `ERR reused`. A retry doesn't make an order any
  newer, and a refused order doesn't use up its id.
- A second `COOK` or `TILL` on a connection replaces the first of its kind.
- The log says which cook published each shortage, return and count, which till's order took the last of
  something, and which till's cancel brought it back, in a line for each name.

**Screens**
- A label's screen isn't told why a dish is off, and hears no more of it until it can be offered there. A
  label that no dish has is still a topic.
- A dish that's in two of a connection's topics gets a notice for each.
- A screen that falls behind skips to the latest menu, so it may never hear of a brief shortage.

**Connections**
- A connection that has neither subscribed nor signed in is closed after a minute of silence.
- A client that reads nothing for a minute while it has lines waiting is closed. If clients that are
  behind together keep too much memory, those whose writes have been stuck the longest are closed sooner.
  They may keep a 32nd of the memory, up to 64 MB, and always enough for one screen of the whole menu. A
  dish counts once for each way of making it, whatever its number left.
- Once three quarters of the places for connections are taken, an address that holds half of them gets
  `ERR full`. The last eighth are for addresses that hold fewer than eight. With 1,024 open files allowed,
  there are 704 places, and one address can have 528. Connections that have sent nothing count until they
  time out, and no screen or cook is dropped to make room.
- The broker can't tell a cook from a screen until it signs in. So a cook gets `ERR full` too if its
  address has used up its share, as behind a proxy, or if a dozen or so addresses fill the broker.

**Faults and overload**
- A start reports one kind of fault at a time: first in the menu file, then in `COOKS`, then in `TILLS`,
  then a lost shortage or count, and then too little memory. An empty `TILLS` is the same as none.
- When the disk fills up, shortages, returns and counts use the store's small reserve for as long as it
  lasts, and then get `ERR down`. New orders and cancels get `ERR down` without using the reserve.
- When orders have filled their share of the memory, only an order that would have been taken gets
  `ERR down`. Other refusals, retries and cancels are answered as usual.
- In a rush, orders and cancels wait their turn, and a cook's change goes ahead of those that are waiting.
