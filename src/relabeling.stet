// The assistants' work: which finds need a new label, box by box, and what became of each label.
import error
import format
import json { Json }
import sql { Row }
import server/db { Page, Tx }
import server/http
import server/verbs { Verbs }
import ./access { FindId, Finds, Worker }
import ./assisting
import ./finds { Find }
import ./labels { FindLabel, LabelState }
import ./names { Item, Label, Name, Number }
import ./requests { BoxFilter, Paging }
import ./settle

pub fn add_routes(edit router: http.Router<Text>) {
  router.read("GET /relabeling/boxes", list_boxes)
  router.query("GET /relabeling", list_work)
  router.change("POST /finds/:id/confirm", confirm_label)
  router.read("GET /labels/:number", look_up_number)
  router.read("GET /labels/:number/:item", look_up_label)
}

fn to_relabel() -> sql.Rows<Finds> {
  access.finds().where("new_label is not null and not missing")
}

data BoxOfWork is Json, Row { box: Name, to_relabel: Int }

fn list_boxes(_: Worker, paging: Paging) -> Page<BoxOfWork> {
  boxes: sql.Rows<BoxOfWork> = "select box, count(*) as to_relabel from {to_relabel()} group by box"
  db.page<BoxOfWork>(boxes, "box", paging.page())
}

data Work is Json { find: format.Flat<Find>, has_twin: Bool }

fn list_work(_: Worker, edit tx: Tx, filter: BoxFilter, paging: Paging) -> Page<Work> {
  var rows = to_relabel()
  if filter.box is some(box) { rows = rows.where("box = {box}") }
  page = tx.page<Find>(rows, "box, id", paging.page())
  twinned = twinned_labels(edit tx, page.items)
  items = page.items.map(find => Work {
    find: format.Flat(find),
    has_twin: twinned.has(LabelInBox { box: find.box, written_label: find.written_label }),
  })

  Page { items, next: page.next }
}

// All that an assistant has to go on when they look for a find.
data LabelInBox is Row { box: Name, written_label: Label }

// A placed find has a twin if those that read the same in its box aren't all in one layer. This
// looks once at each such group, since it may have any number of finds.
fn twinned_labels(edit tx: Tx, placed: [Find]) -> Set<LabelInBox> {
  boxes = Set.of(placed.map(find => find.box)).keys()
  written = Set.of(placed.map(find => find.written_label)).keys()
  Set.of(tx.all<LabelInBox>("""
    select box, written_label from {access.finds()}
    where box = any({boxes}) and written_label = any({written}) and struck_out_reason is null
    group by box, written_label
    having bool_or(hold_reason is not null) or min(layer_id) <> max(layer_id)
    """))
}

// This names the label that was written, since the list that it came from may be out of date.
data Confirmation is Json { label: Label }

fn confirm_label(worker: Worker, edit tx: Tx, id: FindId, written: Confirmation) -> Find {
  find = finds.load(edit tx, id)
  label = written.label
  if find.written_label == label {
    fail error.conflict("The register has that label on it already.", code: "already_written")
  }

  // A label that was called off may be on the bag all the same.
  is_waiting = find.new_label == label
  if not is_waiting and not is_withdrawn(edit tx, id, label) {
    fail error.conflict(
      "That isn't its new label. Look the find up again, and write what the register says.",
      code: "not_its_new_label",
    )
  }

  assisting.write_labels(worker, edit tx, [FindLabel { find_id: id, label }])
  if not is_waiting { settle.after_find_change(edit tx, id, find.first_label) }
  finds.load(edit tx, id)
}

fn is_withdrawn(edit tx: Tx, id: FindId, label: Label) -> Bool {
  own = labels_with(label.number).where("label = {label} and id = {id}")
  tx.one<LabelState>("select state from {own}") == :withdrawn
}

data Match {
  label_id: Int,
  label: Label,
  state: LabelState,
  confirmed_by: Int?,
  confirmed_at: Moment?,
  find: Find,
}

Match is Json { writes_null = true }
Match is Row

fn labels_with(number: Number) -> sql.Rows<Match> {
  """
    select label.id as label_id, label.text as label, confirmed_by, confirmed_at, find.*,
      {labels.state} as state
    from {access.labels()} join {access.finds()} on find.id = label.find_id
    where label.number = {number}
    """
}

// An old label may have been on several finds, so even a whole label gives a list.
fn look_up_label(_: Worker, number: Number, item: Item, paging: Paging) -> Page<Match> {
  label = Label { number, item }
  db.page<Match>(labels_with(number).where("label = {label}"), "label_id", paging.page())
}

fn look_up_number(_: Worker, number: Number, paging: Paging) -> Page<Match> {
  db.page<Match>(labels_with(number), "label_id", paging.page())
}
