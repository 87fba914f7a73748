// The tables, and the rules that the database keeps whichever route writes to them.
import server/db
import server/db_rules
import server/idempotency_sql

pub type Migrations {}

// At startup the server runs any of these that it hasn't run before. To change a table, add a step
// at the end, and never edit one that has run.
pub Migrations is db.Schema {
  steps = [
    // Another app has another id, so neither starts on the other's database. Only change it if you
    // copy this project to begin a new app.
    db.app_id("207b15e90b7a6e8b"),
    idempotency_sql.create_table,
    db.step(
      "create_account",
      """
        create table account (
          id bigserial primary key,
          name text not null,
          role text not null,
          token_hash bytea unique);
        insert into account (name, role) values ('admin', 'registrar')
        """,
    ),
    db.step(
      "create_layer",
      """
        create table layer (
          id bigserial primary key,
          number bigint not null,
          trench text not null,
          first_day date not null,
          last_day date check (last_day >= first_day));
        create index layer_by_number on layer (number)
        """,
    ),
    db.step(
      "create_find",
      """
        create table find (
          id bigserial primary key,
          kind text not null,
          description text not null,
          box text not null,
          trench text,
          found_on date,
          first_label text not null,
          first_number bigint not null
            generated always as (split_part(first_label, '/', 1)::bigint) stored,
          written_label text not null,
          layer_id bigint references layer,
          hold_reason text,
          constraint placed_or_held check (layer_id is null or hold_reason is null));
        create index find_by_first_number on find (first_number, id);
        create index find_by_layer on find (layer_id, id);
        create index find_by_box on find (box, id);
        create index held_find on find (id) where hold_reason is not null
        """,
    ),
    db.step(
      "create_numbering",
      """
        -- Every number that each layer has had.
        create table numbering (
          id bigserial primary key,
          layer_id bigint not null references layer,
          number bigint not null,
          cause text not null,
          reason text,
          after_find_id bigint not null,
          given_by bigint not null references account,
          given_at timestamptz not null default now());
        create index numbering_by_layer on numbering (layer_id, id);
        create index numbering_by_number on numbering (number);

        alter table layer add unique (id, number);
        alter table find
          add correct_number bigint,
          add written_number bigint not null
            generated always as (split_part(written_label, '/', 1)::bigint) stored,
          add constraint has_its_layers_number
            foreign key (layer_id, correct_number) references layer (id, number)
            match full deferrable initially deferred;
        create index find_by_written_number on find (written_number)
        """,
    ),
    db.step(
      "create_label",
      """
        -- Every label that each find has had on it, or has been told to get.
        create table label (
          id bigserial primary key,
          find_id bigint not null references find,
          text text not null,
          number bigint not null generated always as (split_part(text, '/', 1)::bigint) stored,
          item bigint generated always as (nullif(split_part(text, '/', 2), '')::bigint) stored,
          is_issued boolean not null,
          unique (text, find_id));
        create unique index issued_once on label (text) where is_issued;
        create index label_by_number on label (number, item);

        alter table find
          add new_label text,
          add constraint written_label_is_kept foreign key (written_label, id)
            references label (text, find_id) deferrable initially deferred,
          add constraint new_label_is_kept foreign key (new_label, id)
            references label (text, find_id) deferrable initially deferred,
          add constraint new_label_is_correct check (case
            when new_label is null then correct_number is null or correct_number = written_number
            else split_part(new_label, '/', 1)::bigint is not distinct from correct_number end);
        create index find_by_written_label on find (written_label);
        create unique index find_by_new_label on find (new_label) where new_label is not null;
        create index find_to_relabel on find (box, id) where new_label is not null
        """,
    ),
    db_rules.always(
      "new_label_is_on_no_find",
      "find",
      """
        find.new_label is null
          or not exists (select 1 from find other where other.written_label = find.new_label)
        """,
    ),
    db.step(
      "record_confirmations",
      "alter table label add confirmed_by bigint references account, add confirmed_at timestamptz",
    ),
    db_rules.on_update(
      "only_confirming_relabels",
      "find",
      """
        new.written_label = old.written_label
          or (new.written_label = old.new_label and exists (
            select 1 from label
            where label.find_id = new.id and label.text = new.written_label
              and label.confirmed_by is not null))
        """,
    ),
    db_rules.on_delete("label_is_never_forgotten", "label", "false"),
    db.step(
      "merge_layers",
      """
        alter table layer
          add merged_into bigint,
          add constraint has_its_survivors_number foreign key (merged_into, number)
            references layer (id, number) deferrable initially deferred;
        create index layer_by_survivor on layer (merged_into);
        alter table numbering add merged_into bigint references layer
        """,
    ),
    db_rules.always(
      "merges_are_one_deep",
      "layer",
      """
        not exists (
          select 1 from layer survivor
          where survivor.id = layer.merged_into and survivor.merged_into is not null)
        """,
    ),
    db.step(
      "record_decisions",
      """
        alter table find
          add decided_layer_id bigint references layer,
          add decision_reason text,
          add decided_by bigint references account,
          add constraint decision_is_whole
            check (num_nulls(decided_layer_id, decision_reason, decided_by) in (0, 3));
        create index find_by_decision on find (decided_layer_id) where decided_layer_id is not null
        """,
    ),
    db.step("strike_out_finds", "alter table find add struck_out_reason text"),
  ]
}
