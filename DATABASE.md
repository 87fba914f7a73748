# The database as it is today
src/database.stet has every migration step as it ran, so much of it has since been replaced. This page lists
what's in force. Where it names a step, search that file for the name in quotes.

When you add a step, bring this page up to date. src/schema.tests compares its names and steps with a
database that has run all the migrations.

## Tables
A `?` marks a column that may be null. Each `id` is its table's primary key, and isn't listed among the indexes.
The server library also has tables of its own, which are `acted_once` and those that begin with `st_`.

### account
A person who may call the server. Account 1 is the admin.
- Columns: `id`, `name`, `role`, `token_hash?`
- Indexes: `account_token_hash_key`

### layer
A soil layer, with the number that it has now.
- Columns: `id`, `number`, `trench`, `first_day`, `last_day?`, `merged_into?`
- Indexes: `layer_by_number`, `layer_by_survivor`, `layer_by_trench`, `layer_id_number_key`

### numbering
An entry in a layer's history. It only counts for finds whose ids are above `after_find_id`.
- Columns: `id`, `layer_id`, `number`, `cause`, `reason?`, `after_find_id`, `given_by`, `given_at`,
  `merged_into?`, `unused_reason?`, `unused_by?`
- Indexes: `numbering_by_layer`, `numbering_by_number_and_layer`, `used_numbering`

### find
A bag, a sample or a drawing. Postgres works out `first_number` and `written_number` from the labels.
- Columns: `id`, `kind`, `description`, `box`, `trench?`, `found_on?`, `first_label`, `first_number`,
  `written_label`, `layer_id?`, `hold_reason?`, `correct_number?`, `written_number`, `new_label?`,
  `decided_layer_id?`, `decision_reason?`, `decided_by?`, `struck_out_reason?`, `is_label_in_doubt`,
  `missing`, `is_relabeled_since_decision`
- Indexes: `find_by_box`, `find_by_decision`, `find_by_layer`, `find_by_new_label`,
  `find_by_number_and_trench`, `find_by_written_label`, `find_by_written_number`, `held_find`,
  `listed_find`, `missing_find`

### label
A label that a find has had, or has been told to get. One that's neither issued nor stray is its first. A find
has each `text` once, and Postgres works out `number` and `item` from that.
- Columns: `id`, `find_id`, `text`, `number`, `item?`, `is_issued`, `confirmed_by?`, `confirmed_at?`, `is_stray`
- Indexes: `issued_once`, `label_by_find`, `label_by_number`, `label_text_find_id_key`, `stray_label`

### box_check
A check of a box, with the finds that were missing after it.
- Columns: `id`, `box`, `complete`, `checked_by`, `checked_at`, `missing_ids`
- Indexes: `box_check_by_box`

### sighting
An entry of a check, as it was answered. A check has one for each find that it saw.
- Columns: `check_id`, `position`, `find_id`, `label`, `result`, `was`, `moved_from?`, `new_label?`, `hold_reason?`
- Indexes: `sighting_find_id_check_id_key`

### number_to_check
A number and a trench whose finds are to be checked at the commit. It's empty between transactions.
- Columns: `number`, `trench`

## Rules
A change that breaks one of these is refused with its name. The list leaves out plain foreign keys, and the
check that a layer's last day isn't before its first. The top of src/main.stet says which of NOTES.md's rules
each one serves.

| Rule | Step with its latest form | What it says |
|-|-|-|
| `admin_has_no_stored_token` | `admin_has_no_stored_token` | Account 1 has no token in the database. |
| `has_its_survivors_number` | `merge_layers` | A merged layer has the number of the layer that it's in. |
| `merges_are_one_deep` | `merges_are_one_deep` | That layer isn't merged itself. |
| `layers_number_is_on_record` | `layers_number_is_on_record` | A layer's number is the last in its history. |
| `numbering_is_never_forgotten` | `numbering_is_never_forgotten` | No entry of a history is deleted. |
| `numbering_is_only_marked` | `numbering_is_only_marked` | All that changes in one is whether it's called unused. |
| `unused_mark_is_whole` | `call_numbers_unused` | That mark has both a reason and a registrar. |
| `recorded_number_was_used` | `call_numbers_unused` | It's never on the entry that a layer was recorded with. |
| `placed_held_or_struck_out` | `placed_held_or_struck_out` | A find is exactly one of those. |
| `placed_or_held` | `create_find` | It's never both placed and held, even before the commit. |
| `find_is_where_it_belongs` | `check_each_trench_apart` | No find is in the view `misplaced_find`, below. |
| `has_its_layers_number` | `create_numbering` | A placed find's correct number is its layer's. Any other has none. |
| `decision_is_whole` | `record_decisions` | A decision has a layer, a reason and a registrar. |
| `struck_out_is_not_missing` | `mark_finds_missing` | A struck-out find isn't missing. |
| `find_starts_as_written` | `find_starts_as_written` | A new find has its first label written on it. |
| `first_label_is_final` | `first_label_is_final` | Its first label never changes. |
| `written_label_is_kept` | `create_label` | Its written label is on record for it. |
| `relabeling_is_confirmed_or_seen` | `relabeling_is_confirmed_or_seen` | That only changes to an issued label that's confirmed, or to one that a check saw. |
| `confirmed_label_is_written` | `confirmed_label_is_written` | A label that's confirmed is then the written one. |
| `new_label_is_kept` | `create_label` | A find's waiting label is on record for it. |
| `new_label_is_correct` | `create_label` | That has the correct number, and there is one if the written number is wrong. |
| `new_label_is_on_no_find` | `new_label_is_on_no_find` | No waiting label is written on any find. |
| `issued_once` | `create_label` | No label is issued twice. |
| `issued_label_is_kept_or_next` | `issued_label_is_kept_or_next` | An issued label is new, and keeps its find's item number or is the next after the highest. |
| `duplicate_is_relabeled` | `record_stray_labels` | A placed find can't keep an issued label that another came with. |
| `shared_stray_is_relabeled` | `shared_stray_is_relabeled` | Nor a stray one that has an item number, and is on record for another. |
| `label_is_never_forgotten` | `label_is_never_forgotten` | No label is deleted. |
| `label_is_only_confirmed_or_seen` | `label_is_only_confirmed_or_seen` | All that changes in one is who confirmed it and when: once if it's issued, and whenever a check sees it. |
| `register_says_what_was_seen` | `register_says_what_was_seen` | A find that a check saw has that label, and is in that box. |
| `box_check_is_final` | `box_check_is_final` | A check is never updated. |
| `sighting_is_final` | `sighting_is_final` | Nor is any of its entries. |

## Views and functions
Six of the rules are triggers, which run these. They rely on transactions being serializable.

| Name | Step with its latest form | What it does |
|-|-|-|
| `misplaced_find` | `hold_doubts_after_decisions` | Lists the finds that aren't where a doubt, a decision or the one fitting layer would put them. It leaves out those that are struck out. |
| `usages` | `check_each_trench_apart` | Lists for that view the layers of one trench that have used one number. |
| `refuse_misplaced_find` | `check_each_trench_apart` | Keeps `find_is_where_it_belongs`, for the finds that a change could move. Its triggers are `check_new_find`, `check_changed_find`, `check_doubted_find`, `check_decided_find`, `check_new_numbering`, `check_changed_layer` and `check_noted_number`. |
| `note_numbers_to_check` | `check_each_trench_apart` | Adds a changed layer's numbers to `number_to_check`. Its trigger is `note_changed_layer`. |
| `note_marked_number` | `check_each_trench_apart` | Adds a number that's called unused, or taken back. Its trigger is `note_marked_numbering`. |
| `refuse_label_out_of_turn` | `issued_label_is_kept_or_next` | Keeps `issued_label_is_kept_or_next`. Its trigger is `check_issued_labels`. |
| `refuse_kept_duplicate` | `record_stray_labels` | Keeps `duplicate_is_relabeled`. Its triggers are `check_first_label` and `check_relabeled_find`. |
| `refuse_shared_stray` | `shared_stray_is_relabeled` | Keeps `shared_stray_is_relabeled`. Its triggers are `check_shared_label` and `check_stray_find`. |
| `refuse_rewritten_label` | `label_is_only_confirmed_or_seen` | Keeps `label_is_only_confirmed_or_seen`. Its trigger is `check_changed_label`. |
| `refuse_ignored_sighting` | `register_says_what_was_seen` | Keeps `register_says_what_was_seen`. Its trigger is `check_sighting`. |
