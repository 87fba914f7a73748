# Notes

## Open questions for the owner
None.

## What must always hold
1. The register says what's written on a bag. A correction changes the bag's correct number, and only
   someone's confirmation or check changes its written label. After a check, it says just what was seen.
2. No new label duplicates one that's still on another bag, and none is ever issued to two finds. Nobody
   is left being told to write a label that a check saw on another bag.
3. A find is never guessed into a layer. Unless its number, trench and date fit exactly one, it's held
   until the registrar decides.
4. Every placed find whose label won't do has a new one with the right number, and is on its box's list
   or among the missing. A held find is on no box's list.
5. Any label that a bag has ever had still leads to that bag.
6. Only a registrar changes a layer, or decides where a find belongs. A check can get a find held, or
   end that, but never moves it from one layer to another.
7. Only an account's latest token works.
8. Once someone confirms a label that was issued to a bag, the register says that it's on that bag, and
   a placed bag is on its box's list if that label won't do. That stands until another label is
   confirmed, or a check sees another or misses the bag.
9. Calling a number unused changes no written label. That number places no find in that layer until
   it's given again, and only a registrar can call one so.
10. Keeping an item number changes no written label, and moves no find to another layer.
11. Once a label falls into doubt, nobody is told to overwrite it without a fresh decision.
12. Separating a layer straight after its merge leaves the layers grouped as they were before it.

## Other rules
- A new label is a context number and an item number, as in `205/3`. An old label may be a context
  number alone.
- Two old labels may be alike. If two layers numbered 105 are merged and each has a bag `105/1`, both
  are right, and neither is relabeled.
- Sorting needs both a trench and a date, even if only one layer is known to have the find's number.
- A find is sorted by the number on its first label, however often it has been relabeled since.
- A layer's first and last days both count. A layer with no last day fits any later date.
- Finds are sorted again whenever a layer or a find changes, so a placed find can become held. Its
  waiting label is then withdrawn.
- A number that a layer got by a correction only counts for finds registered after that correction.
- A layer has "had" any number that one merged into it had. So if 110 became 420 by a slip and was then
  merged into 105, 420 can be called unused for 105, and a held 420 bag doesn't stop 105 becoming 420.
- A number can be called unused for a layer that has given it up, unless that layer, or one merged into
  it, was recorded with it. It covers the layers now merged into it, and stays with each if it's
  separated. For everything but the sorting, it's still a number that the layer once had.
- An unused number doesn't cover a layer that's merged in later, so that layer's bags come with it. If
  it too got the number by a slip, call it unused again.
- If an unused number is given again, it counts for finds registered after that.
- Calling a number unused again replaces the reason and the registrar. Taking it back erases both, for
  the layer and those now merged into it, and gets 200 even if there was nothing to take back.
- A layer can't take a number that's written on a find that's placed in another layer, or on a held
  one if the number is new to the layer. A struck-out find doesn't count, and a merge isn't held to
  this. So if bags came in with the new number before the correction, place them by hand, or record a
  layer with that number and merge the old one into it.
- No correction gives a layer a number that only others have had and given up, so two layers can't swap
  numbers. A new layer may be recorded with any number.
- A layer may go back to a number that it once had, even while merged, if no other has it now. Held
  finds with that number stay held.
- A layer can't be merged into one whose number is still used twice, unless it has that number too.
- A separated layer takes out the layers that were in it when it was last merged, except any that have
  left it since, even if they've come back to the same group. They're then merged into it, with its number,
  and each one's history gains a `separated` entry. Their numbers and finds count as its own when its
  number is judged.
- Layers that come out together haven't left each other. So after 161 goes into 162, that into 163 and
  that into 164, separating 163 and then 162 leaves 161 in 162.
- A layer that an older build left behind at a separation stays where it is, and has left the separated one.
- A registrar's decision outranks the sorting until it's withdrawn, but not a later doubt (see below).
  Only the latest one is kept.
- Bags, samples and drawings share one series of item numbers for each context number. It may have gaps.
- A find that needs a new label, and has no good one waiting, waits again for one that was withdrawn from
  it, if that has the right context number and is on record for no other find. Of several, it takes the
  one that was issued last.
- A label that's been replaced isn't given back, whether it was issued, first or stray. If `130/7` has been
  relabeled `230/7` and the layer goes back to 130, it gets the next after the highest.
- With no label to take back, a find whose context number is wrong keeps the item number that's written
  on it then, even if that's on a stray label or is lower than others in the series.
- It can't keep one if that label is on record for any find, even as replaced or withdrawn, or for one
  that's held or struck out. So merging 110 into 105 doesn't turn `110/1` into a second `105/1`. If one
  request would give several finds the same label, the one that was registered first keeps it.
- Any other new label takes the next after the highest ever recorded, in the order that the finds were
  registered. Every number that's kept in the same request counts towards that highest.
- A waiting label stays while it's needed and good, even if it doesn't have the written item number.
- Striking out a mistyped label doesn't free its item number. After `205/3333` for `205/33`, the next
  after the highest is `205/3334`.
- A drawing has one context number. Register one that shows several layers once for each.
- If a find is registered with a label that was issued to another, that other gets a new label, even if
  it had been confirmed, and even if the newcomer is then struck out. If that other is held, it gets
  the new label once it's placed. Until then the two share a label, and only a lookup shows that.
- A withdrawn label can be confirmed, even on a find that's held or struck out. A waiting label then
  stays if it's still needed and good. One that's been replaced can't be confirmed again, but a
  check can see it.
- A check records all of its entries, even for finds that are held or struck out, before any find is
  sorted or given a new label. So their order doesn't matter. An `unchanged` entry leaves who confirmed
  the label as it was, and any other replaces that.
- A check has to have `seen`, even if it's empty. An unknown find gets 404 ahead of the 400 for a stray
  label's item number, and after any other 400. A refused check changes nothing.
- A stray label is one that a check saw, and is neither the find's first nor one issued to it. It has a
  first label's limits, can be looked up, and counts towards the highest item number.
- If a stray label's context number is on neither the find's first label nor any issued to it earlier,
  the find is held as `label_in_doubt` while it's written, ahead of any other reason.
- "Earlier" there means before the check that last made the stray label the written one. So a label
  that's issued while the stray one is on the bag doesn't end the doubt, and nor does seeing it
  `unchanged`. If the bag has another label in between, the stray one is judged afresh when it's next seen.
- A decision outranks only the doubt that stood when it was made. If a later check changes the written
  label to one that's in doubt, even one that it had before, the find is held. Its decision is kept, and
  applies again once the doubt ends. Deciding again, even for the same layer, places it. A decision that an
  older build saved counts as made on the label that the find had at the upgrade.
- A stray label with the right context number will do, unless it has an item number and is on record for
  another find, in any state, now or later. So two bags with the same stray `205/7` both get new ones.
- A stray label doesn't spoil a first or issued one that's written on another find, even if that's only
  confirmed afterwards. A find that's still waiting for it gets another.
- A complete check marks as missing every find of its box that's neither seen nor struck out. A missing
  find keeps its box, and is treated as usual but for being left off the relabeling lists. It stops being
  missing when any check sees it, or a request to move it (even to the same box), confirm it or strike
  it out succeeds.
- Nothing is deleted. A struck-out find is on no box's list and isn't held, but can still be looked up.
- Registrars are trusted. Any of them can get a token for any account but the admin's, and act in its
  name. No route lists accounts or closes one, so to shut someone out, replace their token.
- Names of trenches and boxes are kept in capitals, with single spaces and no invisible characters, and
  have up to 60 characters. One that's already stored in another form is a different name until it's
  entered again.
- A context number, or a first label's item number, is at most 999,999,999. A reason or a description
  has up to 1,000 characters.
