# Notes

## Open questions for the owner
- **What is a whole label?** The brief has every bag of a layer carry the layer's number, and also
  says that no new label duplicates one on another bag. So a new label is a context number and an
  item number, as in `205/3`. An old label may be a context number alone.
- **May a find be placed by its trench alone, or by its date alone?** Taken as no, which is the safer
  reading. It needs both, even if only one layer is known to have its number, since another may not
  have been recorded yet. This makes for more reviews.
- **May a number that one layer gave up go to another?** Taken as no, since diaries and photographs
  still use it. So two layers can't swap numbers. Give each a new one.

## What must always hold
1. The register says what's written on a bag. A correction changes the bag's correct number, and only
   someone's confirmation changes its written label.
2. No new label duplicates one that's still on another bag, and none is handed out twice.
3. A find is never guessed into a layer. Unless its number, trench and date fit exactly one, it's held
   until the registrar decides.
4. Every placed find whose label has the wrong number is on its box's list, with a label that has the
   right one. A held find is on no list.
5. Any label that a bag has ever had still leads to that bag.
6. Only a registrar changes a layer, or decides where a find belongs.
