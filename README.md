# Finds register

An HTTP service on Postgres that corrects and merges a dig's soil layer numbers, and tracks which bags
still carry their old labels.

A registrar records each layer's context number, trench and days. Each bag, sample or drawing is
registered with what's written on it, such as `105` or `105/3`. It's placed in the one layer that fits
its number, trench and date, or else it's held for review. When a layer is renumbered or merged, its
finds get new labels, which are listed box by box. A find keeps its `written_label` until someone
confirms its `new_label`. NOTES.md has the finer rules, and some questions for the owner.

## Running it
Postgres 14 or later has to be installed.

    export ADMIN_TOKEN=$(openssl rand -hex 16)   # the first registrar's token
    stet run        # builds it, and serves it at http://127.0.0.1:8080 on a development database

`stet release` builds it into out/, to run on the database that `DATABASE_URL` names. `HOST` and `PORT`
say where it listens, and `HOSTS` lists the names that it answers to.

Here, trenches A and B have both used 105:

    api() { path=$1; shift; curl -s "127.0.0.1:8080$path" -H "Authorization: Bearer $ADMIN_TOKEN" "$@"; echo; }
    api /layers --json '{"number":105,"trench":"A","first_day":"2026-06-01"}'
    api /layers --json '{"number":105,"trench":"B","first_day":"2026-06-03"}'
    api /finds --json '{"kind":"bag","label":"105/1","box":"B7","trench":"B","found_on":"2026-06-05"}'
    api /layers/2/renumber --json '{"number":205,"reason":"Trench A used 105 first"}'
    api '/relabeling?box=B7'                         # find 1 has 105/1 on it, and should have 205/1
    api /finds/1/confirm --json '{"label":"205/1"}'
    api /labels/105/1                                # the old label still leads to it

## Routes
Every route but `/healthz` takes a bearer token. A field marked `?` may be left out.

| Assistants and registrars | |
|-|-|
| `POST /finds` | Register a find: `kind` (`bag`, `sample` or `drawing`), `label`, `box`, `trench?`, `found_on?`, `description?` |
| `GET /finds`, `/finds/:id` | Finds, by `box?`, `trench?` and `layer_id?` |
| `PUT /finds/:id/box` | Move one to another `box` |
| `GET /relabeling/boxes` | The boxes that have work, and how much |
| `GET /relabeling` | The finds to relabel, in order of box, or those of one `box?` |
| `POST /finds/:id/confirm` | Confirm the `label` that you wrote. One that's out of date gets 409 |
| `GET /labels/105/3`, `/labels/105` | Look up a label, or all with one number. Each is `written`, `replaced`, `waiting` or `withdrawn` |
| `GET /review` | The held finds. Each has a `hold_reason`: `no_trench`, `no_date`, `no_layer` or `several_layers` |
| `GET /layers`, `/layers/:id` | Layers, by `trench?` and any `number?` that they have had |
| `GET /layers/:id/history` | A layer's numbers, with who gave each and why |
| `GET /clashes` | The numbers that several layers have |

| Registrars only | |
|-|-|
| `POST /layers` | Record a layer: `number`, `trench`, `first_day`, `last_day?` |
| `PUT /layers/:id/extent` | Replace its `trench`, `first_day` and `last_day?` |
| `POST /layers/:id/renumber` | Give it another `number`, for a `reason` |
| `POST /layers/:id/merge` | Merge it `into` the layer with that id, for a `reason` |
| `POST /layers/:id/separate` | Undo its merge: `number`, `reason` |
| `PUT /finds/:id/origin` | Replace a find's `trench?` and `found_on?` |
| `PUT`, `DELETE /finds/:id/decision` | Place a find by hand (`layer_id`, `reason`), or withdraw that |
| `PUT`, `DELETE /finds/:id/strike-out` | Strike out a find that was entered by mistake (`reason`), or restore it |
| `POST /accounts` | Add a person: `name`, `role` (`assistant` or `registrar`) |
| `POST /accounts/:id/token` | Get their token, which ends their last one |

A list has up to 200 `items`. If it has a `next`, pass that as `after` for the rest. A refused
correction or confirmation gets 409, with a `code`. To retry a write safely, send an `Idempotency-Key`.

## What's proved, checked and tested
**Proved,** of the two functions that decide:
- Among the layers that it's given, the sorting places a find only in one that fits its number, trench
  and date, and only if no other fits. Otherwise it gives a reason that's true.
- A find gets a new label exactly when it's placed, and its written label has the wrong number or was
  found to be a duplicate. The new label has the right number. It's either the one that the find was
  already waiting for, or one that's past all the labels known to be used.

Loading those layers and labels, spotting duplicates and saving the answers are only tested.

**Checked by the database** at every commit:
- A written label only changes to the find's new label, with a record of who confirmed it.
- No waiting label is written on any registered find, and no label is issued twice.
- A placed find has its layer's number, and has a new label if its written one differs. A held find has
  no new label.
- No label is ever deleted.

**Only tested:** the rest, including who may do what, which corrections are refused, the lists and the
lookups. The server is compared with a plain model on generated work, and run under races and crashes.
test/busy_dig.py runs two copies of it with twelve people at once.

A correction is one transaction, which has to finish within a request's 30 seconds. Renumbering a layer
of 40,000 finds took 7 seconds on a four-core machine.
