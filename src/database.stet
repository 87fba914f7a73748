// The migrations, which make the tables and the rules that the database keeps whichever route
// writes to them. This is a history, in which a later step may replace an earlier one, and a
// comment speaks of the time when its step was added. DATABASE.md lists what's in force today.
import server/db
import server/db_rules
import server/idempotency_sql

pub type Migrations {}

// At startup the server runs any of these that it hasn't run before. To change a table, add a step
// at the end, and never edit one that has run. Then bring DATABASE.md up to date.
pub Migrations is db.Schema {
  steps = [
    // Another app has another id, so neither starts on the other's database. Only change it if you
    // copy this project to begin a new app.
    db.app_id("207b15e90b7a6e8b"),
    idempotency_sql.create_table,
    db.step(
      "create_account",
      """
        create table account (
          id bigserial primary key,
          name text not null,
          role text not null,
          token_hash bytea unique);
        insert into account (name, role) values ('admin', 'registrar')
        """,
    ),
    db.step(
      "create_layer",
      """
        create table layer (
          id bigserial primary key,
          number bigint not null,
          trench text not null,
          first_day date not null,
          last_day date check (last_day >= first_day));
        create index layer_by_number on layer (number)
        """,
    ),
    db.step(
      "create_find",
      """
        create table find (
          id bigserial primary key,
          kind text not null,
          description text not null,
          box text not null,
          trench text,
          found_on date,
          first_label text not null,
          first_number bigint not null
            generated always as (split_part(first_label, '/', 1)::bigint) stored,
          written_label text not null,
          layer_id bigint references layer,
          hold_reason text,
          constraint placed_or_held check (layer_id is null or hold_reason is null));
        create index find_by_first_number on find (first_number, id);
        create index find_by_layer on find (layer_id, id);
        create index find_by_box on find (box, id);
        create index held_find on find (id) where hold_reason is not null
        """,
    ),
    db.step(
      "create_numbering",
      """
        -- Every number that each layer has had.
        create table numbering (
          id bigserial primary key,
          layer_id bigint not null references layer,
          number bigint not null,
          cause text not null,
          reason text,
          after_find_id bigint not null,
          given_by bigint not null references account,
          given_at timestamptz not null default now());
        create index numbering_by_layer on numbering (layer_id, id);
        create index numbering_by_number on numbering (number);

        alter table layer add unique (id, number);
        alter table find
          add correct_number bigint,
          add written_number bigint not null
            generated always as (split_part(written_label, '/', 1)::bigint) stored,
          add constraint has_its_layers_number
            foreign key (layer_id, correct_number) references layer (id, number)
            match full deferrable initially deferred;
        create index find_by_written_number on find (written_number)
        """,
    ),
    db.step(
      "create_label",
      """
        -- Every label that each find has had on it, or has been told to get.
        create table label (
          id bigserial primary key,
          find_id bigint not null references find,
          text text not null,
          number bigint not null generated always as (split_part(text, '/', 1)::bigint) stored,
          item bigint generated always as (nullif(split_part(text, '/', 2), '')::bigint) stored,
          is_issued boolean not null,
          unique (text, find_id));
        create unique index issued_once on label (text) where is_issued;
        create index label_by_number on label (number, item);

        alter table find
          add new_label text,
          add constraint written_label_is_kept foreign key (written_label, id)
            references label (text, find_id) deferrable initially deferred,
          add constraint new_label_is_kept foreign key (new_label, id)
            references label (text, find_id) deferrable initially deferred,
          add constraint new_label_is_correct check (case
            when new_label is null then correct_number is null or correct_number = written_number
            else split_part(new_label, '/', 1)::bigint is not distinct from correct_number end);
        create index find_by_written_label on find (written_label);
        create unique index find_by_new_label on find (new_label) where new_label is not null;
        create index find_to_relabel on find (box, id) where new_label is not null
        """,
    ),
    db_rules.always(
      "new_label_is_on_no_find",
      "find",
      """
        find.new_label is null
          or not exists (select 1 from find other where other.written_label = find.new_label)
        """,
    ),
    db.step(
      "record_confirmations",
      "alter table label add confirmed_by bigint references account, add confirmed_at timestamptz",
    ),
    db_rules.on_update(
      "only_confirming_relabels",
      "find",
      """
        new.written_label = old.written_label
          or (new.written_label = old.new_label and exists (
            select 1 from label
            where label.find_id = new.id and label.text = new.written_label
              and label.confirmed_by is not null))
        """,
    ),
    db_rules.on_delete("label_is_never_forgotten", "label", "false"),
    db.step(
      "merge_layers",
      """
        alter table layer
          add merged_into bigint,
          add constraint has_its_survivors_number foreign key (merged_into, number)
            references layer (id, number) deferrable initially deferred;
        create index layer_by_survivor on layer (merged_into);
        alter table numbering add merged_into bigint references layer
        """,
    ),
    db_rules.always(
      "merges_are_one_deep",
      "layer",
      """
        not exists (
          select 1 from layer survivor
          where survivor.id = layer.merged_into and survivor.merged_into is not null)
        """,
    ),
    db.step(
      "record_decisions",
      """
        alter table find
          add decided_layer_id bigint references layer,
          add decision_reason text,
          add decided_by bigint references account,
          add constraint decision_is_whole
            check (num_nulls(decided_layer_id, decision_reason, decided_by) in (0, 3));
        create index find_by_decision on find (decided_layer_id) where decided_layer_id is not null
        """,
    ),
    db.step("strike_out_finds", "alter table find add struck_out_reason text"),
    db_rules.always(
      "placed_held_or_struck_out",
      "find",
      "num_nonnulls(find.layer_id, find.hold_reason, find.struck_out_reason) = 1",
    ),
    // This sorts each find a second time, from the saved rows, at any commit that could move it. It
    // isn't one of db_rules, because those would make all registrations take turns, as no column
    // ties a find to both `numbering` and `layer`. It relies on transactions being serializable.
    db.step(
      "find_is_where_it_belongs",
      """
        create view misplaced_find as
          select id, first_number, decided_layer_id from find
          where struck_out_reason is null and layer_id is distinct from case
            when decided_layer_id is not null then (
              select coalesce(merged_into, layer.id) from layer where layer.id = decided_layer_id)
            else (
              select min(coalesce(layer.merged_into, layer.id))
              from numbering join layer on layer.id = numbering.layer_id
              where numbering.number = first_number and after_find_id < find.id
                and layer.trench = find.trench
                and first_day <= found_on and (last_day is null or found_on <= last_day)
              having count(distinct coalesce(layer.merged_into, layer.id)) = 1)
          end;

        create function refuse_misplaced_find() returns trigger language plpgsql
        set enable_seqscan = off set jit = off as $$
        begin
          if tg_table_name = 'find' then
            perform from misplaced_find where id = new.id;
          elsif tg_table_name = 'numbering' then
            perform from misplaced_find where first_number = new.number and id > new.after_find_id;
          else
            perform from misplaced_find where decided_layer_id = new.id
              or first_number = any(array(select number from numbering where layer_id = new.id));
          end if;
          if found then
            raise check_violation using constraint = 'find_is_where_it_belongs';
          end if;
          return null;
        end $$;

        create constraint trigger check_new_find after insert on find
          initially deferred for each row execute function refuse_misplaced_find();
        create constraint trigger check_changed_find after update on find
          initially deferred for each row
          when ((old.first_label, old.trench, old.found_on, old.decided_layer_id,
              old.struck_out_reason, old.layer_id)
            is distinct from (new.first_label, new.trench, new.found_on, new.decided_layer_id,
              new.struck_out_reason, new.layer_id))
          execute function refuse_misplaced_find();
        create constraint trigger check_new_numbering after insert on numbering
          initially deferred for each row execute function refuse_misplaced_find();
        create constraint trigger check_changed_layer
          after update of trench, first_day, last_day, merged_into on layer
          initially deferred for each row execute function refuse_misplaced_find()
        """,
    ),
    // These two are plain triggers too. As db_rules they'd look at every find that a correction
    // saves, which slows it by more than half. This one looks once at each number's run of labels.
    db.step(
      "issued_label_is_next",
      """
        create function refuse_label_out_of_turn() returns trigger language plpgsql
        set enable_seqscan = off set jit = off as $$
        begin
          perform from (
            select number, min(item) as lowest, max(item) as highest, count(*) as size
            from added where is_issued group by number) run
          where highest - lowest + 1 is distinct from size
            or size <> (select count(*) from label where number = run.number and item >= lowest)
            or lowest > 1
              and not exists (select from label where number = run.number and item = lowest - 1);
          if found then raise check_violation using constraint = 'issued_label_is_next'; end if;
          return null;
        end $$;

        create trigger check_issued_labels after insert on label referencing new table as added
          for each statement execute function refuse_label_out_of_turn()
        """,
    ),
    // If a bag turns up with a label that was issued to a placed find, and is written on it, that
    // find has to get another. new_label_is_on_no_find covers a label that's still waiting.
    db.step(
      "duplicate_is_relabeled",
      """
        create function refuse_kept_duplicate() returns trigger language plpgsql
        set enable_seqscan = off set jit = off as $$
        declare
          shared text;
        begin
          if tg_table_name = 'find' then shared = new.written_label; else shared = new.text; end if;
          perform from label issued join find on find.id = issued.find_id
          where issued.text = shared and issued.is_issued and find.written_label = shared
            and find.layer_id is not null and find.new_label is null
            and exists (select from label where text = shared and not is_issued);
          if found then raise check_violation using constraint = 'duplicate_is_relabeled'; end if;
          return null;
        end $$;

        create constraint trigger check_first_label after insert on label
          initially deferred for each row when (not new.is_issued)
          execute function refuse_kept_duplicate();
        create constraint trigger check_relabeled_find after update on find
          initially deferred for each row
          when (new.written_label <> new.first_label and new.new_label is null)
          execute function refuse_kept_duplicate()
        """,
    ),
    // Old bags are sorted by the numbers that a layer used to have.
    db_rules.on_delete("numbering_is_never_forgotten", "numbering", "false"),
    db_rules.on_update("numbering_is_final", "numbering", "false"),
    db_rules.always(
      "layers_number_is_on_record",
      "layer",
      """
        layer.number = (
          select numbering.number from numbering where numbering.layer_id = layer.id
          order by numbering.id desc limit 1)
        """,
    ),
    db_rules.on_update(
      "label_is_only_confirmed",
      "label",
      """
        (new.find_id, new.text, new.is_issued) = (old.find_id, old.text, old.is_issued)
          and old.is_issued and old.confirmed_by is null
        """,
    ),
    db_rules.on_update("first_label_is_final", "find", "new.first_label = old.first_label"),
    db_rules.on_insert("find_starts_as_written", "find", "new.written_label = new.first_label"),
    // The admin's token is a setting, and a stored one would outlive a change to that.
    db.step(
      "admin_has_no_stored_token",
      """
        update account set token_hash = null where id = 1;
        alter table account
          add constraint admin_has_no_stored_token check (id <> 1 or token_hash is null)
        """,
    ),
    // A merge changes every part of a layer, and they all share a number. So
    // find_is_where_it_belongs notes the numbers that a transaction touches, and sorts each
    // number's finds once at the commit.
    db.step(
      "check_each_number_once",
      """
        create table number_to_check (number bigint primary key);

        create function note_numbers_to_check() returns trigger language plpgsql
        set enable_seqscan = off set jit = off as $$
        begin
          insert into number_to_check select number from numbering where layer_id = new.id
            on conflict do nothing;
          return null;
        end $$;

        create or replace function refuse_misplaced_find() returns trigger language plpgsql
        set enable_seqscan = off set jit = off as $$
        begin
          if tg_table_name = 'find' then
            perform from misplaced_find where id = new.id;
          elsif tg_table_name = 'numbering' then
            perform from misplaced_find where first_number = new.number and id > new.after_find_id;
          elsif tg_table_name = 'layer' then
            perform from misplaced_find where decided_layer_id = new.id;
          else
            delete from number_to_check where number = new.number;
            perform from misplaced_find where first_number = new.number;
          end if;
          if found then
            raise check_violation using constraint = 'find_is_where_it_belongs';
          end if;
          return null;
        end $$;

        create trigger note_changed_layer
          after update of trench, first_day, last_day, merged_into on layer
          for each row execute function note_numbers_to_check();
        create constraint trigger check_noted_number after insert on number_to_check
          initially deferred for each row execute function refuse_misplaced_find()
        """,
    ),
    db.step(
      "index_numbering_by_number_and_layer",
      """
        create index concurrently if not exists numbering_by_number_and_layer
          on numbering (number, layer_id, after_find_id)
        """,
    ),
    db.step("drop_numbering_by_number", "drop index concurrently if exists numbering_by_number"),
    // A part is given its number again by each later merge, but only the first time matters to the
    // sorting. So this skips through the index from one layer to the next.
    db.step(
      "check_each_layer_once",
      """
        create function first_numberings(wanted bigint)
        returns table (layer_id bigint, after_find_id bigint) language sql stable as $$
          with recursive found as (
            (select layer_id, after_find_id from numbering where number = wanted
              order by layer_id, after_find_id limit 1)
            union all
            select following.* from found, lateral (
              select layer_id, after_find_id from numbering
              where number = wanted and layer_id > found.layer_id
              order by layer_id, after_find_id limit 1) following)
          select * from found $$;

        create or replace view misplaced_find as
          select id, first_number, decided_layer_id from find
          where struck_out_reason is null and layer_id is distinct from case
            when decided_layer_id is not null then (
              select coalesce(merged_into, layer.id) from layer where layer.id = decided_layer_id)
            else (
              select min(coalesce(layer.merged_into, layer.id))
              from first_numberings(first_number) given join layer on layer.id = given.layer_id
              where after_find_id < find.id and layer.trench = find.trench
                and first_day <= found_on and (last_day is null or found_on <= last_day)
              having count(distinct coalesce(layer.merged_into, layer.id)) = 1)
          end
        """,
    ),
    // A label that was withdrawn may be confirmed too, but a find can't go back to an earlier one.
    db_rules.on_update(
      "relabeling_is_confirmed",
      "find",
      """
        new.written_label = old.written_label or exists (
          select 1 from label
          where label.find_id = new.id and label.text = new.written_label and label.is_issued
            and label.confirmed_by is not null and label.confirmed_at = now())
        """,
    ),
    db_rules.drop("only_confirming_relabels"),
    db_rules.on_update(
      "confirmed_label_is_written",
      "label",
      "exists (select 1 from find where find.id = new.find_id and find.written_label = new.text)",
    ),
    // From here on, find_is_where_it_belongs passes over a number that's called unused.
    db.step(
      "call_numbers_unused",
      """
        alter table numbering
          add unused_reason text,
          add unused_by bigint references account,
          add constraint unused_mark_is_whole check (num_nulls(unused_reason, unused_by) in (0, 2)),
          add constraint recorded_number_was_used check (cause <> 'recorded' or unused_by is null);

        create or replace function first_numberings(wanted bigint)
        returns table (layer_id bigint, after_find_id bigint) language sql stable as $$
          with recursive found as (
            (select layer_id, after_find_id from numbering
              where number = wanted and unused_by is null
              order by layer_id, after_find_id limit 1)
            union all
            select following.* from found, lateral (
              select layer_id, after_find_id from numbering
              where number = wanted and unused_by is null and layer_id > found.layer_id
              order by layer_id, after_find_id limit 1) following)
          select * from found $$;

        create function note_marked_number() returns trigger language plpgsql as $$
        begin
          insert into number_to_check values (new.number) on conflict do nothing;
          return null;
        end $$;

        create trigger note_marked_numbering after update of unused_by on numbering
          for each row execute function note_marked_number()
        """,
    ),
    db_rules.on_update(
      "numbering_is_only_marked",
      "numbering",
      """
        (new.id, new.layer_id, new.number, new.cause, new.merged_into, new.reason,
            new.after_find_id, new.given_by, new.given_at)
          is not distinct from (old.id, old.layer_id, old.number, old.cause, old.merged_into,
            old.reason, old.after_find_id, old.given_by, old.given_at)
        """,
    ),
    db_rules.drop("numbering_is_final"),
    // `usages` skips through this index, as first_numberings did until that was dropped.
    db.step(
      "index_used_numbering",
      """
        create index concurrently if not exists used_numbering
          on numbering (number, layer_id, after_find_id) where unused_by is null
        """,
    ),
    db.step(
      "record_box_checks",
      """
        create table box_check (
          id bigserial primary key,
          box text not null,
          complete boolean not null,
          checked_by bigint not null references account,
          checked_at timestamptz not null default now());
        create index box_check_by_box on box_check (box, id);

        -- Each entry of a check, as it was answered.
        create table sighting (
          check_id bigint not null references box_check,
          position bigint not null,
          find_id bigint not null references find,
          label text not null,
          result text not null,
          was text not null,
          moved_from text,
          new_label text,
          hold_reason text,
          primary key (check_id, position),
          unique (find_id, check_id))
        """,
    ),
    db.step(
      "index_label_by_find",
      "create index concurrently if not exists label_by_find on label (find_id)",
    ),
    db_rules.on_update("box_check_is_final", "box_check", "false"),
    db_rules.on_update("sighting_is_final", "sighting", "false"),
    // As one of db_rules, this would make all changes to finds take turns.
    db.step(
      "register_says_what_was_seen",
      """
        create function refuse_ignored_sighting() returns trigger language plpgsql
        set enable_seqscan = off set jit = off as $$
        begin
          if (select (written_label, box) from find where id = new.find_id)
            is distinct from (select (new.label, box) from box_check where id = new.check_id)
          then
            raise check_violation using constraint = 'register_says_what_was_seen';
          end if;
          return null;
        end $$;

        create constraint trigger check_sighting after insert on sighting
          initially deferred for each row execute function refuse_ignored_sighting()
        """,
    ),
    // Only a check can put a find back on an earlier label, or on one that wasn't issued to it.
    db_rules.on_update(
      "relabeling_is_confirmed_or_seen",
      "find",
      """
        new.written_label = old.written_label or exists (
          select 1 from label
          where label.find_id = new.id and label.text = new.written_label
            and label.confirmed_by is not null and label.confirmed_at = now()
            and (label.is_issued or exists (
              select 1 from sighting
              where sighting.find_id = new.id and sighting.label = new.written_label)))
        """,
    ),
    db_rules.drop("relabeling_is_confirmed"),
    // From here on, a label that wasn't issued is a find's first, or a stray one that a check saw.
    db.step(
      "record_stray_labels",
      """
        alter table label add is_stray boolean not null default false;

        create or replace function refuse_kept_duplicate() returns trigger language plpgsql
        set enable_seqscan = off set jit = off as $$
        declare
          shared text;
        begin
          if tg_table_name = 'find' then
            shared = new.written_label;
          elsif new.is_stray then
            return null;
          else
            shared = new.text;
          end if;
          perform from label issued join find on find.id = issued.find_id
          where issued.text = shared and issued.is_issued and find.written_label = shared
            and find.layer_id is not null and find.new_label is null;
          if not found then return null; end if;

          -- This comes second, since any number of finds may have one stray label.
          perform from label where text = shared and not is_issued and not is_stray limit 1;
          if found then raise check_violation using constraint = 'duplicate_is_relabeled'; end if;
          return null;
        end $$
        """,
    ),
    // All that changes in a label is who confirmed it, and when. That happens once to an issued
    // one, and whenever a check sees one. It's a plain trigger, so that a confirmation can skip it.
    db.step(
      "label_is_only_confirmed_or_seen",
      """
        create function refuse_rewritten_label() returns trigger language plpgsql
        set enable_seqscan = off set jit = off as $$
        begin
          perform from sighting join box_check on box_check.id = sighting.check_id
          where sighting.find_id = new.find_id and sighting.label = new.text
            and checked_by = new.confirmed_by and checked_at = new.confirmed_at
            and checked_at = now();
          if not found or (new.find_id, new.text, new.is_issued, new.is_stray)
            <> (old.find_id, old.text, old.is_issued, old.is_stray)
          then
            raise check_violation using constraint = 'label_is_only_confirmed_or_seen';
          end if;
          return null;
        end $$;

        create constraint trigger check_changed_label after update on label
          initially deferred for each row
          when (not old.is_issued or old.confirmed_by is not null
            or (new.find_id, new.text, new.is_issued, new.is_stray)
              <> (old.find_id, old.text, old.is_issued, old.is_stray))
          execute function refuse_rewritten_label()
        """,
    ),
    db_rules.drop("label_is_only_confirmed"),
    db.step(
      "index_stray_labels",
      "create index concurrently if not exists stray_label on label (text, id) where is_stray",
    ),
    // A placed find can't keep a stray label that has an item number and is on record for another.
    // When a label is recorded again, only the earliest stray one can have been alone until then.
    // A waiting label is never stray, so an ordinary confirmation skips this.
    db.step(
      "shared_stray_is_relabeled",
      """
        create function refuse_shared_stray() returns trigger language plpgsql
        set enable_seqscan = off set jit = off as $$
        declare
          stray label;
        begin
          if tg_table_name = 'find' then
            select * into stray from label where text = new.written_label and find_id = new.id;
          else
            select * into stray from label where text = new.text and is_stray order by id limit 1;
          end if;
          if stray.is_stray and stray.item is not null then
            perform from find
            where id = stray.find_id and written_label = stray.text
              and layer_id is not null and new_label is null
              and exists (select from label where text = stray.text and find_id <> stray.find_id);
            if found then
              raise check_violation using constraint = 'shared_stray_is_relabeled';
            end if;
          end if;
          return null;
        end $$;

        create constraint trigger check_shared_label after insert on label
          initially deferred for each row when (not new.is_issued)
          execute function refuse_shared_stray();
        create constraint trigger check_stray_find after update on find
          initially deferred for each row
          when (new.written_label <> new.first_label and new.new_label is null
            and new.written_label is distinct from old.new_label)
          execute function refuse_shared_stray()
        """,
    ),
    // From here on, find_is_where_it_belongs has a find held while its label is in doubt.
    db.step(
      "hold_labels_in_doubt",
      """
        alter table find add is_label_in_doubt boolean not null default false;

        create or replace view misplaced_find as
          select id, first_number, decided_layer_id from find
          where struck_out_reason is null and layer_id is distinct from case
            when decided_layer_id is not null then (
              select coalesce(merged_into, layer.id) from layer where layer.id = decided_layer_id)
            when not is_label_in_doubt then (
              select min(coalesce(layer.merged_into, layer.id))
              from first_numberings(first_number) given join layer on layer.id = given.layer_id
              where after_find_id < find.id and layer.trench = find.trench
                and first_day <= found_on and (last_day is null or found_on <= last_day)
              having count(distinct coalesce(layer.merged_into, layer.id)) = 1)
          end;

        create constraint trigger check_doubted_find after update of is_label_in_doubt on find
          initially deferred for each row when (old.is_label_in_doubt <> new.is_label_in_doubt)
          execute function refuse_misplaced_find()
        """,
    ),
    db.step(
      "mark_finds_missing",
      """
        alter table find
          add missing boolean not null default false,
          add constraint struck_out_is_not_missing check (not missing or struck_out_reason is null);
        alter table box_check add missing_ids bigint[] not null default array[]::bigint[]
        """,
    ),
    db.step(
      "index_missing_finds",
      "create index concurrently if not exists missing_find on find (box, id) where missing",
    ),
    db.step(
      "index_listed_finds",
      """
        create index concurrently if not exists listed_find
          on find (box, id) where new_label is not null and not missing
        """,
    ),
    db.step("drop_find_to_relabel", "drop index concurrently if exists find_to_relabel"),
    // This takes over from issued_label_is_next. Of the labels that one statement issues with one
    // number, either each keeps its find's item number and is on record nowhere else, or they're
    // the next run.
    db.step(
      "issued_label_is_kept_or_next",
      """
        create or replace function refuse_label_out_of_turn() returns trigger language plpgsql
        set enable_seqscan = off set jit = off as $$
        begin
          perform from (
            select number, min(item) as lowest, max(item) as highest, count(*) as size
            from added where is_issued group by number
            having not bool_and(
              exists (
                select from find
                where find.id = added.find_id and written_label = written_number || '/' || item)
              and not exists (select from label where text = added.text and id <> added.id))) run
          where highest - lowest + 1 is distinct from size
            or size <> (select count(*) from label where number = run.number and item >= lowest)
            or lowest > 1
              and not exists (select from label where number = run.number and item = lowest - 1);
          if found then
            raise check_violation using constraint = 'issued_label_is_kept_or_next';
          end if;
          return null;
        end $$
        """,
    ),
    db.step(
      "index_layer_by_trench",
      "create index concurrently if not exists layer_by_trench on layer (trench, id)",
    ),
    db.step(
      "index_find_by_number_and_trench",
      """
        create index concurrently if not exists find_by_number_and_trench
          on find (first_number, trench, id)
        """,
    ),
    db.step("drop_find_by_first_number", "drop index concurrently if exists find_by_first_number"),
    // A layer only fits finds from its own trench, so find_is_where_it_belongs looks no further.
    // Many layers may have one number, or one trench. So `usages` skips to the next layer in the
    // trench and then to the next with the number, and ends with the shorter of those lists.
    // A bitmap scan would read all the rest of a list at each skip.
    db.step(
      "check_each_trench_apart",
      """
        create function usages(wanted bigint, dug_in text)
        returns table (home_id bigint, first_day date, last_day date, after_find_id bigint)
        language sql stable as $$
          with recursive found (next_id, has_number, home_id, first_day, last_day, after_find_id) as (
            values (0::bigint, false, null::bigint, null::date, null::date, null::bigint)
            union all
            select greatest(dug.id + 1, given.layer_id), given.layer_id = dug.id,
              coalesce(dug.merged_into, dug.id), dug.first_day, dug.last_day, given.after_find_id
            from found,
              lateral (
                select * from layer where trench = dug_in and id >= next_id order by id limit 1) dug,
              lateral (
                select layer_id, after_find_id from numbering
                where number = wanted and unused_by is null and layer_id >= dug.id
                order by layer_id, after_find_id limit 1) given)
          select home_id, first_day, last_day, after_find_id from found where has_number $$;

        create or replace view misplaced_find as
          select id, first_number, decided_layer_id, trench from find
          where struck_out_reason is null and layer_id is distinct from case
            when decided_layer_id is not null then (
              select coalesce(merged_into, layer.id) from layer where layer.id = decided_layer_id)
            when not is_label_in_doubt then (
              select min(home_id) from usages(first_number, trench)
              where after_find_id < find.id
                and first_day <= found_on and (last_day is null or found_on <= last_day)
              having count(distinct home_id) = 1)
          end;
        drop function first_numberings;

        alter table number_to_check
          drop constraint number_to_check_pkey,
          add trench text,
          add primary key (number, trench);

        create or replace function note_numbers_to_check() returns trigger language plpgsql
        set enable_seqscan = off set jit = off as $$
        begin
          insert into number_to_check
            select number, trench from numbering, unnest(array[old.trench, new.trench]) trench
            where layer_id = new.id
            on conflict do nothing;
          return null;
        end $$;

        create or replace function note_marked_number() returns trigger language plpgsql
        set enable_seqscan = off set jit = off as $$
        begin
          insert into number_to_check select new.number, trench from layer where id = new.layer_id
            on conflict do nothing;
          return null;
        end $$;

        create or replace function refuse_misplaced_find() returns trigger language plpgsql
        set enable_seqscan = off set enable_bitmapscan = off set jit = off as $$
        begin
          if tg_table_name = 'find' then
            perform from misplaced_find where id = new.id;
          elsif tg_table_name = 'numbering' then
            perform from misplaced_find where first_number = new.number and id > new.after_find_id
              and trench = (select trench from layer where id = new.layer_id);
          elsif tg_table_name = 'layer' then
            perform from misplaced_find where decided_layer_id = new.id;
          else
            delete from number_to_check where number = new.number and trench = new.trench;
            perform from misplaced_find where first_number = new.number and trench = new.trench;
          end if;
          if found then
            raise check_violation using constraint = 'find_is_where_it_belongs';
          end if;
          return null;
        end $$
        """,
    ),
    // From here on, a decision outranks only the doubt that stood when it was made. One that's
    // already saved counts as made on the label that its find has at this step.
    db.step(
      "hold_doubts_after_decisions",
      """
        alter table find add is_relabeled_since_decision boolean not null default false;

        create or replace view misplaced_find as
          select id, first_number, decided_layer_id, trench from find
          where struck_out_reason is null and layer_id is distinct from case
            when is_label_in_doubt and (decided_layer_id is null or is_relabeled_since_decision)
              then null
            when decided_layer_id is not null then (
              select coalesce(merged_into, layer.id) from layer where layer.id = decided_layer_id)
            else (
              select min(home_id) from usages(first_number, trench)
              where after_find_id < find.id
                and first_day <= found_on and (last_day is null or found_on <= last_day)
              having count(distinct home_id) = 1)
          end;

        create constraint trigger check_decided_find
          after update of is_relabeled_since_decision on find
          initially deferred for each row
          when (old.is_relabeled_since_decision <> new.is_relabeled_since_decision)
          execute function refuse_misplaced_find()
        """,
    ),
  ]
}
