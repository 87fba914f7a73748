// The registrar's record of each layer: its number, its trench and the days on which it was dug.
import error
import json { Json }
import sql { Row }
import time { Date }
import server/db { Tx }
import server/http { Created }
import server/row
import server/verbs { Verbs }
import ./access { LayerId, Registrar }
import ./names { Name, Number }

pub fn add_routes(edit router: http.Router<Text>) { router.change("POST /layers", record_layer) }

pub data Layer {
  id: LayerId,
  number: Number,
  trench: Name,
  first_day: Date,
  last_day: Date?,  // This is none while it's still being dug.
}

pub Layer is Json { writes_null = true }
pub Layer is Row

fn check_days(first_day: Date, last_day: Date?) {
  if last_day is some(last) and last < first_day {
    fail error.with_field(error.bad_request("last_day is before first_day"), "last_day")
  }
}

data NewLayer is Json { number: Number, trench: Name, first_day: Date, last_day: Date? }

// Another layer may have the same number. That's what happened on site, so it's recorded.
fn record_layer(registrar: Registrar, edit tx: Tx, new: NewLayer) -> Created<Layer> {
  check_days(new.first_day, new.last_day)
  Created(row.required(tx.execute_one<Layer>("""
    insert into {access.editable_layers(registrar)} (number, trench, first_day, last_day)
    values ({new.number}, {new.trench}, {new.first_day}, {new.last_day})
    returning *
    """)))
}
