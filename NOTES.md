# Notes

## Open questions for the owner
- **Has a layer "had" a number that only one merged into it had?** Taken as yes, as it already was for
  going back to a number. So if 110 became 420 by a slip and was then merged into 105, 420 can be called
  unused for 105, and a held 420 bag doesn't stop 105 from becoming 420. Otherwise that slip could only
  be mended by separating the two.
- **Should an unused number cover a layer that's merged in later?** Taken as no. So if 420 is called
  unused for a layer, and a real 420 is then merged into it, the real one's bags come too. If the later
  layer also got 420 by a slip, call it unused again.

## What must always hold
1. The register says what's written on a bag. A correction changes the bag's correct number, and only
   someone's confirmation changes its written label.
2. No new label duplicates one that's still on another bag, and none is handed out twice.
3. A find is never guessed into a layer. Unless its number, trench and date fit exactly one, it's held
   until the registrar decides.
4. Every placed find whose label has the wrong number is on its box's list, with a label that has the
   right one. A held find is on no list.
5. Any label that a bag has ever had still leads to that bag.
6. Only a registrar changes a layer, or decides where a find belongs.
7. Only an account's latest token works.
8. Once someone confirms a label that was issued to a bag, the register says that it's on that bag, and
   a placed bag is on its box's list if that label won't do.
9. Calling a number unused changes no written label. That number places no find in that layer until
   it's given again, and only a registrar can call one so.

## Other rules
- A new label is a context number and an item number, as in `205/3`. An old label may be a context
  number alone.
- Two old labels may be alike. If two layers numbered 105 are merged and each has a bag `105/1`, both
  are right, and neither is relabeled.
- Sorting needs both a trench and a date, even if only one layer is known to have the find's number.
- A find is sorted by the number on its first label, however often it has been relabeled since.
- A layer's first and last days both count. A layer with no last day fits any later date.
- Finds are sorted again whenever a layer or a find changes, so a placed find can become held. Its
  waiting label is then withdrawn.
- A number that a layer got by a correction only counts for finds registered after that correction.
- A number can be called unused for a layer that has given it up, unless that layer, or one merged into
  it, was recorded with it. It covers the layers now merged into it, and stays with each if it's
  separated. For everything but the sorting, it's still a number that the layer once had.
- If an unused number is given again, it counts for finds registered after that.
- Calling a number unused again replaces the reason and the registrar. Taking it back erases both, for
  the layer and those now merged into it, and gets 200 even if there was nothing to take back.
- A layer can't take a number that's written on a find that's placed in another layer, or on a held
  one if the number is new to the layer. A struck-out find doesn't count, and a merge isn't held to
  this. So if bags came in with the new number before the correction, place them by hand, or record a
  layer with that number and merge the old one into it.
- No correction gives a layer a number that only others have had and given up, so two layers can't swap
  numbers. A new layer may be recorded with any number.
- A layer may go back to a number that it once had, even while merged, if no other has it now. Held
  finds with that number stay held.
- A layer can't be merged into one whose number is still used twice, unless it has that number too.
- Separating takes out one layer, with its own finds. Any that were merged into it earlier stay behind.
- A registrar's decision outranks the sorting until it's withdrawn. Only the latest one is kept.
- Bags, samples and drawings share one series of item numbers for each context number. A new label
  takes the next after the highest ever recorded, in the order that the finds were registered.
- Striking out a mistyped label doesn't free its item number. After `205/3333` for `205/33`, new labels
  go on from `205/3334`.
- A drawing has one context number. Register one that shows several layers once for each.
- If a find is registered with a label that was issued to another, that other gets a new label, even if
  it had been confirmed, and even if the newcomer is then struck out. If that other is held, it gets
  the new label once it's placed. Until then the two share a label, and only a lookup shows that.
- A withdrawn label can be confirmed, even on a find that's held or struck out. A waiting label then
  stays if it's still needed and good. One that's been replaced can't be confirmed again.
- Nothing is deleted. A struck-out find is on no box's list and isn't held, but can still be looked up.
- Registrars are trusted. Any of them can get a token for any account but the admin's, and act in its
  name. No route lists accounts or closes one, so to shut someone out, replace their token.
- Names of trenches and boxes are kept in capitals, with single spaces and no invisible characters, and
  have up to 60 characters. One that's already stored in another form is a different name until it's
  entered again.
- A context number, or a first label's item number, is at most 999,999,999. A reason or a description
  has up to 1,000 characters.
