# Notes

## Open questions
- **Can a shortage earn a dish a label?** Pesto made with sunflower seeds has no nuts, but the last
  batch did. We took the safer answer: a dish can lose the labels that the menu gives it, and never
  gains another.
- **Should a substitute be picked to save a label?** We assumed not. The kitchen makes each dish one
  way for everybody, with the first available choice in the chef's order.

## Rules that must always hold
1. A dish is never offered under a dietary label that anything now on its plate breaks.
2. A dish is offered exactly when everything that it requires has an available choice, all the way
   down through its sauces.
3. Nothing that has run out is on a plate.
4. A screen hears nothing when its own dishes are unaffected.
5. A screen that has read all of its notices shows the menu as it is now.
6. A shortage or a return that got `OK` isn't forgotten, even in a power cut.
7. Only a cook can publish a shortage or a return.
