# Notes

## Open questions for the owner
None.

## What must always hold
1. The register says what's written on a bag, and only someone's confirmation or check changes that.
   Once a label that was issued to the bag is confirmed, or a check sees any label on it, the register
   says just that until another is confirmed or seen.
2. No new label duplicates one that's still on another bag, and none is ever issued to two finds. Nobody
   is left being told to write a label that a check saw on another bag.
3. A find is never guessed into a layer. Unless its number, trench and date fit exactly one, it's held
   until the registrar decides. A number that's called unused fits no find to that layer until it's
   given again.
4. Every placed find whose label won't do has a new one with the right number, and is on its box's list
   or among the missing. A held find is on no box's list.
5. Any label that a bag has ever had still leads to that bag.
6. Only a registrar changes a layer, calls its number unused, or decides where a find belongs. A check
   can get a find held, or end that, but neither a check nor a new label moves it to another layer.
7. Only an account's latest token works.
8. Once a label falls into doubt, nobody is told to overwrite it without a fresh decision.
9. Separating a layer straight after its merge leaves the layers grouped as they were before it.

## Other rules

### Placing a find
- A find is sorted by the number on its first label, however often it has been relabeled since. That needs
  both a trench and a date, even if only one layer is known to have the number.
- A layer's first and last days both count. A layer with no last day fits any later date.
- Finds are sorted again whenever a layer or a find changes, so a placed find can become held. Its
  waiting label is then withdrawn.
- A registrar's decision outranks the sorting until it's withdrawn. Only the latest one is kept.
- **Doubt.** While a find's written label is in doubt, the find is held as `label_in_doubt`.
  - A stray label is in doubt unless its context number is on the find's first label, or on one that was
    issued to it before the check that last made the stray one the written one. So neither a later issue
    nor an `unchanged` entry ends the doubt, but the label is judged afresh if the bag has another in between.
  - A decision outranks only the doubt that stood when it was made. If a later check changes the label to
    one in doubt, even one that it had before, the find is held until that doubt ends or a registrar
    decides again, even for the same layer. The decision is kept meanwhile. One that was saved before this
    rule counts as made on the label that the find had at the upgrade.

### Correcting a layer
- A layer has "had" any number that one merged into it had. It may go back to such a number, even one that
  it had while merged, if no other layer has it now. Held finds with that number stay held.
- No correction gives a layer a number that only others have had and given up, so two layers can't swap
  numbers. A new layer may be recorded with any number.
- A layer can't take a number that's written on a find that's placed in another layer, or on a held
  one if the number is new to the layer. A struck-out find doesn't count, and a merge isn't held to
  this. So if bags came in with the new number before the correction, place them by hand, or record a
  layer with that number and merge the old one into it.
- A layer can't be merged into one whose number is still used twice, unless it has that number too.
- **Separation.** A separated layer takes out the layers that were in it when it was last merged, except any
  that have left it since, even if they've come back to the same group.
  - They're then merged into it, with its number, and each one's history gains a `separated` entry. Their
    numbers and finds count as its own when its number is judged.
  - A layer has left another once a separation has parted them, even an older build's. Those that come out
    together haven't. So after 161 goes into 162, that into 163 and that into 164, separating 163 and then
    162 leaves 161 in 162.
- **Unused numbers.** A number that a layer has had and given up can be called unused, unless that layer, or
  one merged into it, was recorded with it. Only the sorting passes over it.
  - That covers the layers now merged into it, and stays with each if it's separated. It doesn't cover one
    that's merged in later, so call the number unused again if that one got it by a slip too.
  - Calling it unused again replaces the reason and the registrar. Taking it back erases both, for the
    layer and those now merged into it, and gets 200 even if there was nothing to take back.

### Labels
- **Whether a label will do.** Any that has the right context number will, but for two cases.
  - An issued label is spoiled once another find is registered with it, even if it had been confirmed, and
    even if the newcomer is then struck out. A held find gets its new label once it's placed. Until then
    the two share a label, and only a lookup shows that.
  - A stray label with an item number is spoiled if it's on record for another find, in any state, now or
    later. So two bags with the same stray `205/7` both get new ones. It doesn't spoil a first or issued
    label that's written on the other find, even if that's only confirmed afterwards.
  - So a first label is never spoiled. If two layers numbered 105 are merged and each has a bag `105/1`,
    neither is relabeled.
- **The choice of a new label.** README.md gives the order of choice. A new label always has an item number,
  and bags, samples and drawings share one series of those for each context number, which may have gaps.
  - "On record" covers every label that any find has had or been issued, even one that's stray, replaced or
    withdrawn, or whose find is held or struck out. So merging 110 into 105 doesn't make a second `105/1`,
    and after a mistyped `205/3333` is struck out, the next after the highest is still `205/3334`.
  - A replaced label is never given back. If `130/7` has been relabeled `230/7` and the layer goes back to
    130, it gets the next after the highest.
  - The item number that's kept is the one that's written then, even on a stray label or in a gap.
  - Within one request, finds choose in the order that they were registered, and every item number that's
    kept counts towards the highest.
- A withdrawn label can be confirmed even on a find that's held or struck out. A replaced one can't be
  confirmed again, but a check can see it.
- A drawing has one context number. Register one that shows several layers once for each.

### Checking a box
- A check records all of its entries, even for finds that are held or struck out, before any find is
  sorted or given a new label. So their order doesn't matter. An `unchanged` entry leaves who confirmed
  the label as it was, and any other replaces that.
- A check has to have `seen`, even if it's empty. An unknown find gets 404 ahead of the 400 for a stray
  label's item number, and after any other 400. A refused check changes nothing.
- A missing find keeps its box, and is treated as usual but for being left off the relabeling lists. It
  stops being missing when any check sees it, or a request to move it (even to the same box), confirm it or
  strike it out succeeds.

### Records and people
- Nothing is deleted. A struck-out find is on no box's list and isn't held, but can still be looked up.
- Registrars are trusted, and what one does with another account's token is recorded in that account's
  name. No route lists accounts or closes one, so to shut someone out, replace their token.
- Names of trenches and boxes are kept in capitals, with single spaces and no invisible characters, and
  have up to 60 characters. One that's already stored in another form is a different name until it's
  entered again.
- A context number, or the item number of a first or stray label, is at most 999,999,999. A reason or a
  description has up to 1,000 characters.
