// Keeps DATABASE.md true, by comparing it with a database that has run every migration.
import keys
import sql
import server/scenarios
import server/test_db
import ./scenes { with_server }

with scenarios, Keys, keys.KeyChecks = scenes.fake_keys()

const guide: Str = embed "../DATABASE.md"
const migrations: Str = embed "database.stet"

fn selected(query: Sql) -> List<Text> {
  test_db.rows(query).filter_map(row => copy row[0]).sorted()
}

// Returns what's under a heading of the guide, up to the next one of its level.
fn section(heading: Str) -> Text {
  rest = guide.cut_text("\n## {heading}\n").1 else panic("the guide has that heading")
  rest.cut_text("\n## ").0
}

// Returns the names that are in backticks.
fn quoted(text: Str) -> List<Text> {
  pieces = text.split('`').list()
  List.filled_by(pieces.size / 2, at => Text(pieces[2 * at + 1]))
}

// Returns "table.name" for each name in the tables' lists that have this title.
fn listed_under_tables(title: Str) -> List<Text> {
  var names = List<Text>()
  for part in section("Tables").split_text("\n### ") {
    list = part.cut_text("\n- {title}: ").1 else continue
    for name in quoted(list.cut_text("\n- ").0) { names.push("{part.lines()[0]}.{name}") }
  }

  names.sorted()
}

// Returns the names in each row of a section's table.
fn rows_of(heading: Str) -> List<List<Text>> {
  section(heading).lines().filter(line => line.starts_with("| `")).map(line => quoted(line))
}

// Returns the name of the last step that has any of these texts, other than in a comment.
fn last_step_with(texts: [Text]) -> Text? {
  code = migrations.lines().filter(line => not line.trim().starts_with("//")).join("\n")
  steps = code.split_text("\n    db").list()
  step = try steps.last_where(step => texts.any(text => step.contains(text)))
  Text(try step.split('"').get(1))
}

test "DATABASE.md lists each table's columns and indexes" {
  with_server(() => {
    expect listed_under_tables("Columns") == selected("""
      select table_name || '.' || column_name || case is_nullable when 'YES' then '?' else '' end
      from information_schema.columns join pg_tables on (schemaname, tablename) = (table_schema, table_name)
      where schemaname = 'public' and tablename !~ '^(st_|acted_once)'
      """)
    expect listed_under_tables("Indexes") == selected("""
      select tablename || '.' || indexname from pg_indexes
      where schemaname = 'public' and tablename !~ '^(st_|acted_once)' and indexname !~ '_pkey$'
      """)
  })
}

test "DATABASE.md lists the rules that are in force, each with the step that last defined it" {
  rules = rows_of("Rules")
  for rule in rules { expect last_step_with([rule[0]]) == rule[1] }

  // These are the constraints that we named, a unique index, and whatever a trigger can raise.
  with_server(() => {
    expect rules.map(rule => rule[0]).sorted() == selected("""
      select conname::text from pg_constraint
      where connamespace = 'public'::regnamespace and contype in ('c', 'f')
        and conname !~ '_(fkey|check)$'
      union select indexname::text from pg_indexes where indexname = 'issued_once'
      union select (regexp_matches(prosrc, 'constraint = ''([a-z_]+)''', 'g'))[1] from pg_proc
      where pronamespace = 'public'::regnamespace and proname !~ '^st_rules_'
      """)
  })
}

test "DATABASE.md lists the views and functions, each with its triggers and its latest step" {
  rows = rows_of("Views and functions")
  for row in rows {
    definitions = ["create function", "replace function", "create view", "replace view"]
    expect last_step_with(definitions.map(words => "{words} {row[0]}")) == row[1]
  }

  with_server(() => {
    expect rows.map(row => row[0]).sorted() == selected("""
      select viewname from pg_views where schemaname = 'public'
      union select proname from pg_proc
      where pronamespace = 'public'::regnamespace and proname !~ '^st_'
      """)

    triggers = rows.flat_map(row => {
      own = row[2..].filter(name => name.starts_with("check_") or name.starts_with("note_"))
      own.map(name => "{row[0]}.{name}")
    })

    expect triggers.sorted() == selected("""
      select tgfoid::regproc || '.' || tgname from pg_trigger
      where not tgisinternal and tgname !~ '^st_'
      """)
  })
}
