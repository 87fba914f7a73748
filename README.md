# Finds register

An HTTP service on Postgres that corrects and merges a dig's soil layer numbers, and tracks which bags
still carry their old labels.

A registrar records each layer's context number, trench and days. Each bag, sample or drawing is
registered with what's written on it, such as `105` or `105/3`. It's placed in the one layer that fits
its number, trench and date, or else it's held for review. When a layer is renumbered or merged, its
finds get new labels, which are listed box by box. Each keeps its item number, so `130/7` becomes `230/7`.
If it has none, or that label is already on record, it gets the next after the highest. But first it takes
back any label that was withdrawn from it and is still good, so putting a slip right restores a printed
list. A find keeps its `written_label` until someone confirms that they wrote another, or checks its box and
sees another. NOTES.md has the finer rules.

## Running it
Postgres 14 or later has to be installed.

    export ADMIN_TOKEN=$(openssl rand -hex 16)   # the first registrar's token
    stet run        # builds it, and serves it at http://127.0.0.1:8080 on a development database

`stet release` builds it into out/, to run on the database that `DATABASE_URL` names. `HOST` and `PORT`
say where it listens, and `HOSTS` lists the names that it answers to.

Here, trenches A and B have both used 105:

    api() { path=$1; shift; curl -s "127.0.0.1:8080$path" -H "Authorization: Bearer $ADMIN_TOKEN" "$@"; echo; }
    api /layers --json '{"number":105,"trench":"A","first_day":"2026-06-01"}'
    api /layers --json '{"number":105,"trench":"B","first_day":"2026-06-03"}'
    api /finds --json '{"kind":"bag","label":"105/1","box":"B7","trench":"B","found_on":"2026-06-05"}'
    api /layers/2/renumber --json '{"number":205,"reason":"Trench A used 105 first"}'
    api '/relabeling?box=B7'                         # find 1 has 105/1 on it, and should have 205/1
    api /finds/1/confirm --json '{"label":"205/1"}'
    api /labels/105/1                                # the old label still leads to it
    api /box-checks --json '{"box":"B7","complete":true,"seen":[{"find_id":1,"label":"205/7"}]}'

## Routes
Every route but `/healthz` takes a bearer token. A field marked `?` may be left out.

| Assistants and registrars | |
|-|-|
| `POST /finds` | Register a find: `kind` (`bag`, `sample` or `drawing`), `label`, `box`, `trench?`, `found_on?`, `description?` |
| `GET /finds`, `/finds/:id` | Finds, by `box?`, `trench?` and `layer_id?` |
| `PUT /finds/:id/box` | Move one to another `box` |
| `GET /relabeling/boxes` | The boxes that have work, and how much |
| `GET /relabeling` | The finds to relabel, in order of box, or those of one `box?`. Both lists leave out missing finds |
| `POST /finds/:id/confirm` | Confirm the `label` that you wrote, even if it has since been withdrawn. One that was replaced, or was never this find's, gets 409 |
| `POST /box-checks` | Say what's in a `box`: `seen` has up to 500 of a `find_id` and its `label`. If it's `complete?`, the box's other finds are missing |
| `GET /box-checks`, `/box-checks/:id` | Checks, by `box?`, or the answer that one got |
| `GET /missing` | The missing finds, by `box?` |
| `GET /labels/105/3`, `/labels/105` | Look up a label, or all with one number. Each is `written`, `replaced`, `waiting` or `withdrawn` |
| `GET /review` | The held finds. Each has a `hold_reason`: `label_in_doubt`, `no_trench`, `no_date`, `no_layer` or `several_layers` |
| `GET /layers`, `/layers/:id` | Layers, by `trench?` and any `number?` that they have had |
| `GET /layers/:id/history` | A layer's numbers, with who gave each and why. One that's called unused has `unused_reason` and `unused_by` |
| `GET /clashes` | The numbers that several layers have |

| Registrars only | |
|-|-|
| `POST /layers` | Record a layer: `number`, `trench`, `first_day`, `last_day?` |
| `PUT /layers/:id/extent` | Replace its `trench`, `first_day` and `last_day?` |
| `POST /layers/:id/renumber` | Give it another `number`, for a `reason` |
| `POST /layers/:id/merge` | Merge it `into` the layer with that id, for a `reason` |
| `POST /layers/:id/separate` | Undo its merge, taking out the layers that came in with it: `number`, `reason` |
| `PUT`, `DELETE /layers/:id/unused/:number` | Say that a number which it has given up was never used for it on site (`reason`), so that it places no finds there, or take that back |
| `PUT /finds/:id/origin` | Replace a find's `trench?` and `found_on?` |
| `PUT`, `DELETE /finds/:id/decision` | Place a find by hand (`layer_id`, `reason`), or withdraw that |
| `PUT`, `DELETE /finds/:id/strike-out` | Strike out a find that was entered by mistake (`reason`), or restore it |
| `POST /accounts` | Add a person: `name`, `role` (`assistant` or `registrar`) |
| `POST /accounts/:id/token` | Get their token, which ends their last one. Account 1's is `ADMIN_TOKEN`, so it gets 409: change the setting, and restart |

Each item of `GET /relabeling` also has `has_twin`. It's true if another find with that box and written label
is held, or is placed in a different layer, so that the label alone may lead to the wrong one. That find may
be of any kind, or missing, but not struck out. Merged layers count as one.

A list has up to 200 `items`. If it has a `next`, pass that as `after` for the rest. A refused
correction or confirmation gets 409, with a `code`. To retry a write safely, send an `Idempotency-Key`.

Each label in a check becomes its find's written label, and the find moves to that box. The answer's
`seen` gives each entry's `result` (`unchanged`, `confirmed` or `corrected`), the label that it `was`, any
box that it was `moved_from`, and the `new_label` and `hold_reason` that the check left. Its `missing` has
the ids of the box's missing finds. A label that's neither the find's first nor one issued to it is
*stray*. If its context number is on none of those either, the find is held as `label_in_doubt`, even if
it was placed by hand before that check.

## What's proved, checked and tested
**Proved of the sorting,** which a strike-out overrides, as does a registrar's decision while it applies:
- A find is placed in a layer only if that layer fits its number, trench and date, and no other does.
  Otherwise it's held, for a reason that's true.
- A number that a layer got by a correction doesn't count for a find that was registered before that.
  One that's marked as unused in the layer's history doesn't count at all, unless it was given again.
- A find that's marked as having a label in doubt is held for that, ahead of any other reason.

**Proved of new labels:**
- A find gets a new label exactly when it's placed and its written label won't do. That means one of these:
  - It has the wrong context number.
  - It was issued to this find, but another bag came with it.
  - It's a stray label with an item number, and is on record for another find too.
- The new label has the right context number.
- A find goes on waiting for the same label while that has the right number and is on record for no other.
- Failing that, one that needs a new label gets the last of its withdrawn ones of which the same is true.
- Otherwise, a find whose context number is wrong keeps its item number. It can't if it has none, or if
  that label is on record or has just gone to an earlier find.
- Any other new label is the next after the highest, counting the next labels just given to earlier finds.

**Proved of the routes:**
- Every route but `/healthz` is marked as needing a token.
- Every route that changes anything is marked as for registrars, except for registering a find, moving
  it, confirming its label and checking a box.

**Where the proofs stop.** They show that the sorting and the labels are right for the records that were
loaded. Loading the right records and saving the answers aren't proved, though the database checks part
of that, as listed below. These parts of the rules above are only tested:
- Recording which finds came before a correction, which numbers are unused, which labels are stray or in
  doubt, and which were seen after a decision. The proofs and the database's checks take those on trust.
- Finding a find's withdrawn labels, the order that they were issued in, and which are on record for another.
- That the server acts on four of the answers: it leaves a good label alone, lets a waiting one stay, gives
  back a withdrawn one, and keeps an item number when it can.
- That all of a request's kept item numbers are saved before any next label is chosen.
- That a token gets the right role, is turned away from a route that's not for that role, and stops working
  once it's replaced.

A new label can duplicate one on a bag that isn't registered yet. That's only found when the bag is entered.

**Checked by the compiler:** only code that's given a registrar can write a layer or an account, or
change a find's origin, decision or strike-out. The exceptions are src/assisting.stet and
src/settle.stet, which could write any column of a find. That they don't is only tested.

**Checked by the database,** at run time, on whatever a transaction changes:
- A find starts with its first label written on it. That changes only when a label that was issued to
  the find is confirmed, or a check sees another, with a record of who did it. A label that's confirmed
  is then the written one, and only a check can record one a second time.
- After a check, each find that it saw has that label and is in that box. A check's saved rows are
  never updated. A struck-out find isn't missing.
- No waiting label is written on any registered find. An issued label wasn't on record before, so none
  is issued twice. It has the item number that's written on its find, or else it's the next after the
  highest. A placed find can't keep one that another bag came with, or a stray one with an item number
  that's on record for another find.
- A find is placed, held or struck out, and only one of those. Unless it's struck out, it's in the layer
  that a registrar chose, or else in the only one that fits it, or else it's held. An entry in a
  layer's history that's marked as unused doesn't make it fit, and nothing fits a find that's marked as
  having a label in doubt. If that label is marked as seen after the registrar chose, the find is held.
- A placed find has its layer's number, and has a new label if its written one differs. A held find has
  no new label.
- No label is deleted or rewritten, and nor is any number that a layer has had. A number can only be
  marked as unused, and never the one that the layer was recorded with.

The checks on where a find belongs, on which label is issued and on keeping a duplicate don't look back at
rows from before they were added. They also rely on serializable transactions, so another program
that writes at the same time as the server could get past them.

**Only tested:** the rest, including which corrections, confirmations and checks are refused, which layers
a separation takes out, which finds are marked as missing, a check's answer, the hold reason that's saved,
the lists, `has_twin` and the lookups. The server is compared with a plain model on generated work, which
uses every route that changes a layer or a find. It's also run under races and crashes. The scripts in
test/, which need `psql`, run two copies of it with many people at once, and time it among many layers.
slow/many_parts.py times corrections to layers of many parts. The gate doesn't run it, so do that by hand:

    stet build && DATA=$(mktemp -d) PROGRAM=tmp/main PORT=8080 kit/bin/with-database slow/many_parts.py

## Large layers
A correction is one transaction. If finds are being registered meanwhile, other writes wait for it, for
up to 15 seconds. One that needs longer gets 503, as may a second large one soon after the first, or one
of many that are sent for the same layers at once. Send it again when the dig is quiet, and it has a
request's full 30 seconds. A 503 changes nothing, unless it says that it may have been done. Then the
time ran out while the correction was being saved, so look at the layer first. A change to one find can
get 503 too, if many of its layer's finds need new labels at the same moment. Send it again.

Renumbering a layer of 40,000 finds took 12 seconds on a four-core machine, with bags still arriving.
Merging a layer that was made of 100 others, and had 3,000 finds, took under 2 seconds, or about 6 if they
were all in one trench.
Calling a number unused took 4 seconds for 40,000 finds on a quiet dig, and taking that back took 6.
A check of 500 bags took about half a second among 40,000 finds, and marking them all missing took 4.
A change to a layer only sorts the finds of its own trenches again, and those placed in it by hand. Among
800 test pits that all used one number, recording, closing, merging or separating one took about 0.05 seconds.
