# Reviews

## 2027-01-07, at d394266
**No bug found.** I tried these on the built server and Postgres:
- 36,000 random changes to layers and finds, on 400 small digs, against a model of the rules in NOTES.md.
  Every find's layer, hold reason, labels and box agreed, as did the lookups and the relabeling lists.
  The model took the server's word on which corrections are refused.
- The edges of ids, dates and labels, odd text, 4,000 names with accents and odd capitals, and paging.
- A stranger, an assistant making a correction, a replaced token, and repeats with an `Idempotency-Key`.
- Ten callers on two servers for a minute, with one server killed eight times. No bag was lost or doubled,
  and no waiting label was on another bag. A large correction that was killed midway changed nothing.
- A layer of 100,000 bags. Renumbering took 15 s, with or without bags arriving, and merging took 19 s.
  40,000 bags that all read `500` took 2 ms each to register. A check of 500 took under 2 s.

I didn't try a database from an older build, or another program writing beside the server.

### For the owner to decide
I saw each of these. Each follows NOTES.md, so it isn't a bug, but it could hurt a user. Worst first:

1. **One bag with no item number can shift every late bag's.** Register `132/1` and `132`, and renumber
   to 232, so that the second waits for `232/2`. Then register `132/2`, `132/3` and `132/4`. They get
   `232/3`, `232/4` and `232/5`, since each takes the label that the next would have kept. So the notebook's
   item 3 is `232/4`, and `232/3` is another bag. Should next labels start well above the site's series?
2. **A slip that's put right at once costs a layer its item numbers.** Renumber 130 to 230 with bags
   `130/7`, `130/2` and `130/11`. Mistype the layer's first day so that they're held, and correct it. They
   now wait for `230/12`, `230/13` and `230/14`, though nobody has written anything, and confirming `230/7`
   still gets 200. Should a bag get its own withdrawn label back? Likewise, if `230/7` is confirmed too
   soon and a check still sees `130/7`, the bag gets the next label, and confirming `230/7` gets 409.
3. **A bag that was placed by hand is never put in doubt.** Place `150/3` by hand, as it has no date. A
   later check sees `999/4` on it, which may well be another bag. It isn't held for review, and the list says
   to write `150/4` over it. Should a decision outrank only what was seen before it?
4. **Nor is one whose stray number was on a withdrawn label.** Merge 181 into 180 and separate it again,
   with nothing relabeled. A check sees bag `181/1` as `180/6`, which is another bag's label. It isn't held,
   and waits for `181/6`. Should a stray label that's written on another find always be reviewed?
5. **A merge can issue the label of a bag that isn't registered yet.** Layer 105 has `105/1` and `105/9`,
   so `105/5` probably exists. Merging 110 in gives that label to `110/5`. Once it's written, two bags have
   it, and the register only finds out when the real one is entered. Should a merge keep only numbers above
   the highest? Renumbering to a fresh number doesn't have this risk.
6. **Separating doesn't wholly undo a merge.** Merge 161 into 162, merge 162 into 163 by mistake, and
   separate 162. Layer 161 stays in 163, and its bag still waits for `163/1`. The answer doesn't mention it.
7. **Shutting out a registrar takes more than replacing their token.** One who has taken another
   registrar's token can go on using it. Should that end too?

These were left as built earlier, and are unchanged: two old labels that are alike stay alike after a merge,
a held bag can share an issued label, and a mistyped `170/3333` is never freed. That last slip now follows
the layer to its new number, where the next label is `270/3334`.

## 2027-01-08, at 9fd770e
**One bug found,** of speed. I found no wrong answer and no lost data. I looked where the last review didn't:
- Upgrades. I made 26,000 random changes on 160 small digs, against a model of my own, starting on the first
  build. Some digs went through three later builds to this one, and the rest came straight here. This model
  also says which corrections and confirmations are refused, and with what code, and gives each check's
  answer. All of it agreed, before and after each upgrade.
- The previous build and this one registering bags on one database at once, and a retry across the two.
- A dump and restore of 26,000 finds, and cutting the database's connections 25 times while six callers
  registered bags with keyed retries. No bag was lost or doubled.
- Eleven bad changes through `psql`, which were all refused. I didn't race those against the server.
- Twenty assistants checking boxes at once, with 2% of the labels wrong: all got 201. With 25% wrong,
  9 of 100 checks got 503.
- Misspelled and repeated fields, paging through boxes with odd names, and repeating a check of 500.
- Many trenches that share one number, which found the bug.

### Bug: when many trenches have used one number, a small layer takes seconds to record or close, or can't be
**Input.** A test-pit survey, where each pit calls its topsoil 1. Record 800 layers numbered 1, in trenches
`TP1` to `TP800`, from 2026-06-01. Register bags `1/1` to `1/20` from each, found on 2026-06-05. Then, with
nobody else calling, send either of these:

    PUT /layers/1/extent  {"trench":"TP1","first_day":"2026-06-01","last_day":"2026-06-09"}
    POST /layers          {"number":1,"trench":"TP801","first_day":"2026-06-01"}

**Right answer.** 200 and 201, promptly. Neither changes any find, and the layers have 20 bags and none.
Trenches that share a number are what SPEC.md is about, and README.md's limits are only for large layers.
With a different number for each pit, and as many bags, the first request takes 3 ms.

**What it did.** Each got 503 after 31 s, "it may have been done, so check before you try again", and hadn't
been done. So the next pit's layer can't be recorded. Smaller surveys work, but each such request is slow,
and so is merging two pits' layers. At 300 pits, closing them all would take about 35 minutes.

| Pits | Bags in all | To record or close one layer |
|-|-|-|
| 100 | 3,000 | 0.7 s |
| 200 | 6,000 | 2.4 s |
| 300 | 9,000 | 7 s |
| 500 | 10,000 | 14 s |
| 800 | 16,000 | 503 after 31 s |

Meanwhile, registering a bag with another number, from another trench, waited up to 6 s at 300 pits and 14 s
at 800. Correcting the clash doesn't help. After every pit's layer was renumbered to a number of its own,
closing one still took 7 s at 300 pits, and still got 503 at 800.

### For the owner to decide
I saw each of these. Each follows NOTES.md, and none is in the list above. Worst first:

1. **A list can send an assistant to either of two bags.** Trenches A and B each have a bag `600/1`, both in
   one box. Renumber B's layer to 601. The box's list has one bag, `600/1`, and doesn't say that another there
   reads the same. If the wrong one is relabeled, no check can show it. Should the list warn of a twin?
2. **A layer that's recorded under a mistyped number keeps it for good.** Record 920 for 290, and renumber
   it. A bag `920/1` from its trench and days is then placed in it, and told to become `290/1`. If a real
   layer with the mistyped number fits too, its bags are held instead, and calling the number unused gets
   409. Should a registrar be able to call a recorded number unused, or strike out a layer?
3. **A mistaken merge can't always be undone with the layer's own number.** Merge 161 into 162, and confirm
   `162/1` on its bag. Merge 162 into 163 by mistake. Separating 162 as 162 gets 409
   `number_on_other_finds`, because that bag would stay behind with 161. It still does after 161 is
   separated. Should a layer's parts come out with it? This adds to case 6 above.
4. **A struck-out bag that turns up in a check isn't pointed out.** Strike out `700/1`, and renumber to 701.
   A check sees the bag, so it's real, and has the wrong number. Its entry says `unchanged`, with no new
   label or hold reason, just as a good bag's does. Should the answer say that it's struck out?
5. **A box of over 500 finds can't be checked completely.** See 500 of its 600 in one check, and the rest in
   a second that's `complete`. The first 500 are marked as missing, which takes them off the relabeling
   lists. Should a check be able to go on from another?

## What the owner decided, 2027-01-08
The bug is fixed, as are the first review's cases 2, 3 and 6, and the second's 1 and 3. A label that's been
replaced still isn't given back, and the other cases stand as built.
