# Notes

## Open questions
None.

## Rules that must always hold
1. A dish is never offered under a dietary label that anything now on its plate breaks.
2. A dish is offered exactly when everything that it requires has an available choice, all the way
   down through its sauces.
3. Nothing that has run out is on a plate.
4. A screen hears nothing when its own dishes are unaffected.
5. A screen that has read all of its notices shows the menu as it is now.
6. A shortage, a return, a count, an order or a cancel that got `OK` isn't lost, even in a power cut.
7. Only a cook can publish a shortage, a return or a count, and only a till can order or cancel. A till
   causes a shortage only by taking the last portion that was counted, and ends only such a shortage.
8. While the broker is serving, everything that's out or counted is an ingredient or a sauce on its menu.
9. A start that's refused loses no shortage, count, order or cancel, and gives away no token.
10. Every token that the broker starts with has at least 16 bytes, and signs its cook or its till
    in. No token does both.
11. However tills race or retry, confirmed orders never take more portions than a cook counted, apart
    from those that cancels gave back. Each takes its portions exactly once, for as long as it's among
    the latest 10,000.
12. No order is taken for a dish that's off, or that lacks a label that the guest needs.
13. Nothing is both out and counted.
14. However cancels race or repeat, an order's portions come back once at most.
15. A till can cancel only its own orders.
16. A counted sauce's portions are never offered or sold under a label that it broke when they were
    counted.
17. No number or pace of orders stops a cook from publishing a shortage, or a screen that keeps reading
    from hearing of it.

## Other rules
- A shortage never earns a dish a label. Pesto made with sunflower seeds has no nuts, but the last batch
  did, so a dish can lose the labels that the menu gives it, and never gains another.
- Substitutes go by the chef's order, even where a later one would keep a label. The kitchen makes each
  dish one way for everybody.
- A sauce that a cook marks `OUT` stays out until its own `BACK` or `COUNT`, whatever its ingredients
  do. A sauce with a missing ingredient is unavailable even if it's counted, and it keeps its count.
- A sauce that's counted while it would be made from another counted sauce is noted with only the labels
  that were noted for that one.
- A note goes by its name, and outlasts changes to the menu, even if the sauce becomes an ingredient. A
  label that's added to the menu later wasn't noted, so that sauce's dishes lack it until a fresh batch.
- A sauce with no note that's counted, or that a cancel could bring back, is noted at the next start by
  all of its choices on that start's menu. That covers older data, and an ingredient that becomes a
  sauce. If those notes can't be saved, the broker doesn't start.
- A dish can't be marked `OUT` or counted itself. Give it an ingredient of its own for that.
- An altered sauce is still preferred to its substitutes.
- All the names in one `OUT` or `BACK` take effect together, so no screen sees a state in between.
- `COUNT name 0` for something that's already out keeps the shortage's time, as `OUT` does.
- A number is written in digits alone. It may have leading zeros, but no sign.
- An order's labels are compared as a list, so a retry that reorders or repeats them gets `ERR reused`.
- The latest 10,000 orders are counted across all tills. A retry doesn't make an order any newer, and a
  refused order doesn't use up its id. Two tokens with the same name are one till.
- Repeating `OUT`, `BACK` or `UNSUB` gets `OK` and changes nothing. Repeating `SUB` sends the topic's
  dishes again.
- An `OUT` or a `COUNT name 0` for something that orders sold out makes it the cook's shortage, so no
  cancel ends it. A `COUNT` that repeats the number left is a new count too.
- A cancel gives back what the order took, even if the recipe has changed or the dish has left the menu.
- A second `TILL` on a connection replaces the first, as a second `COOK` does.
- A screen that falls behind skips to the latest menu, so it may never hear of a brief shortage.
- A client that reads nothing for a minute while it has lines waiting is closed. If clients that are
  behind together keep too much memory, those whose writes have been stuck the longest are closed
  sooner. They may keep a 32nd of the memory, up to 64 MB, and always enough for one screen of the whole
  menu. A dish counts once for each way of making it, whatever its number left.
- A label's screen isn't told why a dish is off, and hears no more of it until it can be offered there.
- A dish that's in two of a connection's topics gets a notice for each.
- An ingredient or a sauce that no recipe uses is still on the menu, so it can be out. A dish with the
  same name doesn't count. A shortage goes by its name, so it stays if a sauce becomes an ingredient.
- A start reports one kind of fault at a time: first in the menu file, then in `COOKS`, then in
  `TILLS`, then a lost shortage or count, and then too little memory. An empty `TILLS` is the same as none.
- A connection that has neither subscribed nor signed in is closed after a minute of silence.
- Wrong tokens aren't limited on the local network, since one stuck tablet could lock out the kitchen.
- Cooks and screens share one port, and the broker can't tell them apart until a cook signs in. So a cook
  gets `ERR full` if its own address has used up its share, as behind a proxy, or if a dozen or so
  addresses fill the broker.
- Once three quarters of the places are taken, an address that holds half of them gets `ERR full`. The
  last eighth are for addresses that hold fewer than eight. With 1,024 open files allowed, there are
  704 places, and one address can have 528. Connections that have sent nothing count until they time out.
- A broker that's full drops no screen or cook to make room.
- When the disk fills up, shortages, returns and counts use the store's small reserve for as long as it
  lasts, and then get `ERR down`. New orders and cancels get `ERR down` without using the reserve.
- When orders have filled their share of the memory, only an order that would have been taken gets
  `ERR down`. Other refusals, retries and cancels are answered as usual.
- In a rush, orders and cancels wait their turn, and a cook's change goes ahead of those that are waiting.
- The log says which cook published each shortage, return and count, which till's order took the last
  of something, and which till's cancel brought it back, in a line for each name.
