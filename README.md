# Finds register

Archaeologists give each layer of soil a *context number*, and write it on every bag of finds from that layer.
Sometimes two trenches use the same number, or two layers turn out to be one. This program is the register
in which such numbers are corrected. It works out which bags then need a new label, lists them box by box, and
remembers what's really written on each bag until someone relabels it. It's an HTTP service that keeps its
data in Postgres.

## The words that it uses
- A *find* is a bag, a sample or a drawing. Its *label* is a context number, such as `105`, or that and an
  *item number*, such as `105/3`.
- A *registrar* keeps the records of the layers, and corrects them. An *assistant* registers finds, relabels
  them and checks boxes. Each person has a secret *token*, which they send with every request.
- A *correction* renumbers a layer, merges it into another, or separates it again.
- *Sorting* puts a find in the one layer that fits its number, trench and date, and the find is then *placed*.
  If there isn't just one, the find is *held* for review, and a registrar can place it by a *decision*.
- A find that was entered by mistake can be *struck out*. A number that a layer got by mistake can be called
  *unused*, so that it places no finds there.
- A find's *first* label is the one that it was registered with, and its *written* label is the one that's on it
  now. If that won't do, the register *issues* a new label, which is *waiting* until someone *confirms* that they
  wrote it. The old one is then *replaced*. A label that's called off before anyone confirms it is *withdrawn*.
- In a *check*, someone goes through a box and reports each bag's label. A label that's neither the find's
  first nor one issued to it is *stray*. If its context number is on none of those either, it's *in doubt*, and
  the find is held. A check that's *complete* marks the box's other finds as *missing*, unless they're struck out.
- A label is *on record* if any find has had it, or has been told to get it.

A new label usually keeps the item number, so `130/7` becomes `230/7`. If the find has none, or that label is
already on record, it gets the *next label*, whose item number is one above the highest. But first it takes back
any label that was withdrawn from it and is still good, so putting a slip right restores a printed list.
NOTES.md has the finer rules.

## Trying it
You need Stet, Postgres 14 or later, `openssl`, and `curl` 7.82 or later. In this folder, make a token for the
first registrar, and start the server. It reads the token from the file .env, and starts a development database
of its own.

    echo "ADMIN_TOKEN=$(openssl rand -hex 16)" > .env
    stet run

That keeps running. Once it prints `ready 8080`, open a second shell in the same folder, and give that shell the
token and a short way to send requests.

    . ./.env
    api() { route=$1; shift; curl -s "127.0.0.1:8080$route" -H "Authorization: Bearer $ADMIN_TOKEN" "$@"; echo; }

Trenches A and B have both used the number 105, and a bag has come in from trench B. On an empty register, these
requests record layers 1 and 2, and find 1.

    api /layers --json '{"number":105,"trench":"A","first_day":"2026-06-01"}'
    api /layers --json '{"number":105,"trench":"B","first_day":"2026-06-03"}'
    api /finds --json '{"kind":"bag","label":"105/1","box":"B7","trench":"B","found_on":"2026-06-05"}'

Renumber trench B's layer, and ask what there is to do in the bag's box. The list shows that the bag's
`written_label` is still `105/1`, and that its `new_label` is `205/1`.

    api /layers/2/renumber --json '{"number":205,"reason":"Trench A used 105 first"}'
    api '/relabeling?box=B7'

Confirm the new label once it's on the bag. The old one still leads to that bag, and a check of the box finds it
`unchanged`.

    api /finds/1/confirm --json '{"label":"205/1"}'
    api /labels/105/1
    api /box-checks --json '{"box":"B7","complete":true,"seen":[{"find_id":1,"label":"205/1"}]}'

## Running it for a dig
`stet release` builds the server into out/. It uses the database that `DATABASE_URL` names, and needs an
`ADMIN_TOKEN` of at least 16 bytes. `HOST` and `PORT` say where it listens, and `HOSTS` lists the names that it
answers to.

Stop the old build before you upgrade. The new one updates the database as it starts, and an old one that's
still serving doesn't know the newer rules. DATABASE.md describes the tables.

## Routes
Every route but `/healthz` takes a token, in the header `Authorization: Bearer`. A field marked `?` may be left out.

| Assistants and registrars | |
|-|-|
| `POST /finds` | Register a find: `kind` (`bag`, `sample` or `drawing`), `label`, `box`, `trench?`, `found_on?`, `description?` |
| `GET /finds`, `/finds/:id` | Finds, by `box?`, `trench?` and `layer_id?` |
| `PUT /finds/:id/box` | Move one to another `box` |
| `GET /relabeling/boxes` | The boxes that have work, and how much |
| `GET /relabeling` | The finds to relabel, in order of box, or those of one `box?`. Both lists leave out missing finds |
| `POST /finds/:id/confirm` | Confirm the `label` that you wrote, even if it has since been withdrawn. One that was replaced, or was never this find's, gets 409 |
| `POST /box-checks` | Say what's in a `box`: `seen` has up to 500 of a `find_id` and its `label`. If it's `complete?`, the box's other finds are missing |
| `GET /box-checks`, `/box-checks/:id` | Checks, by `box?`, or the answer that one got |
| `GET /missing` | The missing finds, by `box?` |
| `GET /labels/105/3`, `/labels/105` | Look up a label, or all with one number. Each is `written`, `replaced`, `waiting` or `withdrawn` |
| `GET /review` | The held finds. Each has a `hold_reason`: `label_in_doubt`, `no_trench`, `no_date`, `no_layer` or `several_layers` |
| `GET /layers`, `/layers/:id` | Layers, by `trench?` and any `number?` that they have had |
| `GET /layers/:id/history` | A layer's numbers, with who gave each and why. One that's called unused has `unused_reason` and `unused_by` |
| `GET /clashes` | The numbers that several layers have |

| Registrars only | |
|-|-|
| `POST /layers` | Record a layer: `number`, `trench`, `first_day`, `last_day?` |
| `PUT /layers/:id/extent` | Replace its `trench`, `first_day` and `last_day?` |
| `POST /layers/:id/renumber` | Give it another `number`, for a `reason` |
| `POST /layers/:id/merge` | Merge it `into` the layer with that id, for a `reason` |
| `POST /layers/:id/separate` | Undo its merge, taking out the layers that came in with it: `number`, `reason` |
| `PUT`, `DELETE /layers/:id/unused/:number` | Say that a number which it has given up was never used for it on site (`reason`), so that it places no finds there, or take that back |
| `PUT /finds/:id/origin` | Replace a find's `trench?` and `found_on?` |
| `PUT`, `DELETE /finds/:id/decision` | Place a find by hand (`layer_id`, `reason`), or withdraw that |
| `PUT`, `DELETE /finds/:id/strike-out` | Strike out a find that was entered by mistake (`reason`), or restore it |
| `POST /accounts` | Add a person: `name`, `role` (`assistant` or `registrar`) |
| `POST /accounts/:id/token` | Get their token, which ends their last one. Account 1's is `ADMIN_TOKEN`, so it gets 409: change the setting, and restart |

Each item of `GET /relabeling` also has `has_twin`. It's true if another find with that box and written label
is held, or is placed in a different layer, so that the label alone may lead to the wrong one. That find may
be of any kind, or missing, but not struck out. Merged layers count as one.

A list has up to 200 `items`. If it has a `next`, pass that as `after` for the rest. A refused
correction or confirmation gets 409, with a `code`. To retry a write safely, send an `Idempotency-Key`.

Each label in a check becomes its find's written label, and the find moves to that box. The answer's
`seen` gives each entry's `result` (`unchanged`, `confirmed` or `corrected`), the label that it `was`, any
box that it was `moved_from`, and the `new_label` and `hold_reason` that the check left. Its `missing` has
the ids of the box's missing finds.

## Limits
- A check has up to 500 entries. To check a box of over 500 finds, send the `complete` check first, and the
  rest after it. In the other order, it would mark the finds that were already seen as missing.
- A check can get 503 when many with wrong labels run at once. So can a change to one find, if many of its
  layer's finds need new labels at the same moment. Send it again.
- A check's answer doesn't point out a struck-out bag. Its entry looks like that of a bag with a good label.
- A layer that's recorded under a mistyped number goes on claiming bags with that number, even once it's
  renumbered. The number that it was recorded with can't be called unused.
- Once a bag gets the next label, bags that are registered late can each lose their item number. If one bag
  got `232/2` that way, a late `132/2` gets `232/3`, and a late `132/3` then gets `232/4`.
- A registrar can get a token for another's account. One who has taken another's token keeps it until that one
  is replaced too, so replacing only their own doesn't shut them out.

### Large layers
A correction changes all of a layer's finds or none. Renumbering a layer of 40,000 finds takes about 12 seconds
on a four-core machine, and other changes wait for it, for up to 15 seconds. A correction that needs longer, or
that runs into other corrections, can get 503. Send it again when the dig is quiet, and it has 30 seconds. A 503
changes nothing, unless it says that the correction may have been done. In that case, look at the layer first.

## What's proved, checked and tested
What's *proved* holds for every input, and `stet prove` shows that. What's *checked* is refused by the compiler
or the database if it's wrong. What's *only tested* has been tried on examples and on generated work, by
`stet test --scripts`.

**These things are proved of the sorting.** A strike-out overrides it, as does a decision while that applies.
- A find is placed in a layer only if that layer fits its number, trench and date, and no other does.
  Otherwise it's held, for a reason that's true.
- A number that a layer got by a correction doesn't count for a find that was registered before that.
  One that's marked as unused in the layer's history doesn't count at all, unless it was given again.
- A find that's marked as having a label in doubt is held for that, ahead of any other reason.

**These are proved of new labels.**
- A find gets a new label exactly when it's placed and its written label won't do. That means one of these:
  - It has the wrong context number.
  - It was issued to this find, but another bag came with it.
  - It's a stray label with an item number, and is on record for another find too.
- The new label has the right context number.
- A find goes on waiting for the same label while that has the right number and is on record for no other.
- Failing that, one that needs a new label gets the last of its withdrawn ones of which the same is true.
- Otherwise, a find whose context number is wrong keeps its item number. It can't if it has none, or if
  that label is on record or has just gone to an earlier find.
- Any other new label is the next after the highest, counting the next labels just given to earlier finds.

**These are proved of the routes.**
- Every route but `/healthz` is marked as needing a token.
- Every route that changes anything is marked as for registrars, except for registering a find, moving
  it, confirming its label and checking a box.

**The proofs stop at the database.** They show that the sorting and the labels are right for the records that were
loaded. Loading the right records and saving the answers aren't proved, though the database checks part
of that, as listed below. These parts of the rules above are only tested:
- Recording which finds came before a correction, which numbers are unused, which labels are stray or in
  doubt, and which were seen after a decision. The proofs and the database's checks take those on trust.
- Finding a find's withdrawn labels, the order that they were issued in, and which are on record for another.
- That the server acts on four of the answers: it leaves a good label alone, lets a waiting one stay, gives
  back a withdrawn one, and keeps an item number when it can.
- That all of a request's kept item numbers are saved before any next label is chosen.
- That a token gets the right role, is turned away from a route that's not for that role, and stops working
  once it's replaced.

A new label can duplicate one on a bag that isn't registered yet. That's only found when the bag is entered.

**The compiler checks** that only code that's given a registrar can write a layer or an account, or
change a find's origin, decision or strike-out. The exceptions are src/assisting.stet and
src/settle.stet, which could write any column of a find. That they don't is only tested.

**The database checks these things** about whatever a request changes.
- A find starts with its first label written on it. That changes only when a label that was issued to
  the find is confirmed, or a check sees another, with a record of who did it. A label that's confirmed
  is then the written one, and only a check can record one a second time.
- After a check, each find that it saw has that label and is in that box. A check's saved rows are
  never updated. A struck-out find isn't missing.
- No waiting label is written on any registered find. An issued label wasn't on record before, so none
  is issued twice. It has the item number that's written on its find, or else it's the next after the
  highest. A placed find can't keep one that another bag came with, or a stray one with an item number
  that's on record for another find.
- A find is placed, held or struck out, and only one of those. Unless it's struck out, it's in the layer
  that a registrar chose, or else in the only one that fits it, or else it's held. An entry in a
  layer's history that's marked as unused doesn't make it fit, and nothing fits a find that's marked as
  having a label in doubt. If that label is marked as seen after the registrar chose, the find is held.
- A placed find has its layer's number, and has a new label if its written one differs. A held find has
  no new label.
- No label is deleted or rewritten, and nor is any number that a layer has had. A number can only be
  marked as unused, and never the one that the layer was recorded with.

The checks on where a find belongs, on which label is issued and on keeping a duplicate don't look back at
rows from before they were added. They also rely on changes taking effect one at a time, as the server's do,
so another program that writes at the same time as the server could get past them.

**The rest is only tested.** That includes which corrections, confirmations and checks are refused, which layers
a separation takes out, which finds are marked as missing, a check's answer, the hold reason that's saved,
the lists, `has_twin` and the lookups. The server is compared with a plain model on generated work, which
uses every route that changes a layer or a find. It's also run under races and crashes. The scripts in
test/, which need `psql`, run two copies of it with many people at once, and time it among many layers.
slow/many_parts.py times corrections to layers that were merged from many others. It's too slow to run with
the rest, so run it by hand:

    stet build && DATA=$(mktemp -d) PROGRAM=tmp/main PORT=8080 kit/bin/with-database slow/many_parts.py
