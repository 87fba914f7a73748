# Reviews

## 2027-01-07, at d394266
**No bug found.** I tried these on the built server and Postgres:
- 36,000 random changes to layers and finds, on 400 small digs, against a model of the rules in NOTES.md.
  Every find's layer, hold reason, labels and box agreed, as did the lookups and the relabeling lists.
  The model took the server's word on which corrections are refused.
- The edges of ids, dates and labels, odd text, 4,000 names with accents and odd capitals, and paging.
- A stranger, an assistant making a correction, a replaced token, and repeats with an `Idempotency-Key`.
- Ten callers on two servers for a minute, with one server killed eight times. No bag was lost or doubled,
  and no waiting label was on another bag. A large correction that was killed midway changed nothing.
- A layer of 100,000 bags. Renumbering took 15 s, with or without bags arriving, and merging took 19 s.
  40,000 bags that all read `500` took 2 ms each to register. A check of 500 took under 2 s.

I didn't try a database from an older build, or another program writing beside the server.

### For the owner to decide
I saw each of these. Each follows NOTES.md, so it isn't a bug, but it could hurt a user. Worst first:

1. **One bag with no item number can shift every late bag's.** Register `132/1` and `132`, and renumber
   to 232, so that the second waits for `232/2`. Then register `132/2`, `132/3` and `132/4`. They get
   `232/3`, `232/4` and `232/5`, since each takes the label that the next would have kept. So the notebook's
   item 3 is `232/4`, and `232/3` is another bag. Should next labels start well above the site's series?
2. **A slip that's put right at once costs a layer its item numbers.** Renumber 130 to 230 with bags
   `130/7`, `130/2` and `130/11`. Mistype the layer's first day so that they're held, and correct it. They
   now wait for `230/12`, `230/13` and `230/14`, though nobody has written anything, and confirming `230/7`
   still gets 200. Should a bag get its own withdrawn label back? Likewise, if `230/7` is confirmed too
   soon and a check still sees `130/7`, the bag gets the next label, and confirming `230/7` gets 409.
3. **A bag that was placed by hand is never put in doubt.** Place `150/3` by hand, as it has no date. A
   later check sees `999/4` on it, which may well be another bag. It isn't held for review, and the list says
   to write `150/4` over it. Should a decision outrank only what was seen before it?
4. **Nor is one whose stray number was on a withdrawn label.** Merge 181 into 180 and separate it again,
   with nothing relabeled. A check sees bag `181/1` as `180/6`, which is another bag's label. It isn't held,
   and waits for `181/6`. Should a stray label that's written on another find always be reviewed?
5. **A merge can issue the label of a bag that isn't registered yet.** Layer 105 has `105/1` and `105/9`,
   so `105/5` probably exists. Merging 110 in gives that label to `110/5`. Once it's written, two bags have
   it, and the register only finds out when the real one is entered. Should a merge keep only numbers above
   the highest? Renumbering to a fresh number doesn't have this risk.
6. **Separating doesn't wholly undo a merge.** Merge 161 into 162, merge 162 into 163 by mistake, and
   separate 162. Layer 161 stays in 163, and its bag still waits for `163/1`. The answer doesn't mention it.
7. **Shutting out a registrar takes more than replacing their token.** One who has taken another
   registrar's token can go on using it. Should that end too?

These were left as built earlier, and are unchanged: two old labels that are alike stay alike after a merge,
a held bag can share an issued label, and a mistyped `170/3333` is never freed. That last slip now follows
the layer to its new number, where the next label is `270/3334`.
