// The assistants' work: which finds need a new label, box by box.
import json { Json }
import sql { Row }
import server/db { Page }
import server/http
import server/verbs { Verbs }
import ./access { Finds, Worker }
import ./finds { Find }
import ./layers { Paging }
import ./names { Name }

pub fn add_routes(edit router: http.Router<Text>) {
  router.read("GET /relabeling/boxes", list_boxes)
  router.read("GET /relabeling", list_work)
}

fn to_relabel() -> sql.Rows<Finds> { access.finds().read_only().where("new_label is not null") }

data BoxOfWork is Json, Row { box: Name, to_relabel: Int }

fn list_boxes(_: Worker, paging: Paging) -> Page<BoxOfWork> {
  boxes: sql.Rows<BoxOfWork> = "select box, count(*) as to_relabel from {to_relabel()} group by box"
  db.page<BoxOfWork>(boxes, "box", paging.page())
}

data Filter is http.Query { box: Name? }

fn list_work(_: Worker, filter: Filter, paging: Paging) -> Page<Find> {
  var rows = to_relabel()
  if filter.box is some(box) { rows = rows.where("box = {box}") }
  db.page<Find>(rows, "box, id", paging.page())
}
