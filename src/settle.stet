// Brings finds into line with the layers. Each change that can affect a find ends with a call to
// this module, in the same transaction, so nobody sees a correction that's half applied.
import sql { Row }
import time { Date }
import server/db { Tx }
import ./access { FindId, Finds, LayerId }
import ./names { Name, Number }
import ./sorting { Evidence, HoldReason, Usage }

pub fn after_find_change(edit tx: Tx, id: FindId) { settle(edit tx, "id = {id}") }

// A layer can gain or lose any find that was labeled with a number that it has had.
pub fn after_layer_change(edit tx: Tx, id: LayerId) {
  numbers = tx.all<Number>("select number from {access.numberings()} where layer_id = {id}")
  settle(edit tx, "first_number = any({numbers})")
}

// The columns that this module works out. No other module writes them.
data Outcome is Row {
  id: FindId,
  layer_id: LayerId? = none,
  correct_number: Number? = none,
  hold_reason: HoldReason? = none,
}

data Facts is Row { saved: Outcome, first_number: Number, trench: Name?, found_on: Date? }

// A layer may have any number of finds, so only this many are in memory at once.
const batch_size = 500

fn settle(edit tx: Tx, which: sql.Fragment<Finds>) {
  var after = FindId(0)
  loop {
    batch = tx.all<Facts>("""
      select * from {access.finds()} where ({which}) and id > {after}
      order by id limit {batch_size}
      """)
    last = batch.last() else return
    settle_batch(edit tx, batch)
    if batch.size < batch_size { return }
    after = last.saved.id
  }
}

fn settle_batch(edit tx: Tx, batch: [Facts]) {
  usages = usages_of(edit tx, batch.map(find => find.first_number))
  numbers = current_numbers(edit tx, usages.map(usage => usage.layer_id))
  for find in batch {
    tx.save(access.finds(), find.saved, outcome(find, usages, numbers))
  }
}

fn usages_of(edit tx: Tx, numbers: [Number]) -> List<Usage> {
  tx.all<Usage>("""
    select layer_id, numbering.number, trench, first_day, last_day, after_find_id
    from {access.numberings()} join {access.layers()} on layer.id = layer_id
    where numbering.number = any({numbers})
    """)
}

data CurrentNumber is Row { id: LayerId, number: Number }

fn current_numbers(edit tx: Tx, ids: [LayerId]) -> Map<LayerId, Number> {
  layers = tx.all<CurrentNumber>("select * from {access.layers()} where id = any({ids})")
  Map.of(layers, layer => (layer.id, layer.number))
}

fn outcome(find: Facts, usages: [Usage], numbers: Map<LayerId, Number>) -> Outcome {
  id = find.saved.id
  evidence = Evidence {
    id,
    number: find.first_number,
    trench: find.trench,
    found_on: find.found_on,
  }

  match sorting.place(evidence, usages) {
    :placed(layer_id) => Outcome {
      id,
      layer_id,
      correct_number: numbers.get(layer_id) else panic("each usage's layer was loaded"),
    }
    :held(hold_reason) => Outcome { id, hold_reason }
  }
}
