// Works out where finds belong. A strike-out comes first, then a registrar's decision, and then the
// sorting, for which this loads the layers.
import sql { Row }
import time { Date }
import server/db { Tx }
import ./access { FindId, LayerId }
import ./names { Name, Number }
import ./sorting { Evidence, HoldReason, Usage }

// The columns of a find that decide where it belongs.
pub data Grounds is Row {
  id: FindId,
  first_number: Number,
  trench: Name?,
  found_on: Date?,
  is_label_in_doubt: Bool,
  decided_layer_id: LayerId?,
  is_relabeled_since_decision: Bool,  // Another label has been confirmed or seen on it.
  struck_out_reason: Text?,
}

// A find that's struck out has none of these.
pub data Place is Row {
  layer_id: LayerId? = none,
  correct_number: Number? = none,
  hold_reason: HoldReason? = none,
}

pub fn places(edit tx: Tx, finds: [Grounds]) -> List<Place> {
  usages = usages_of(edit tx, finds.map(find => find.first_number))
  layer_ids = usages.map(usage => usage.layer_id) + finds.filter_map(find => find.decided_layer_id)
  homes = homes_of(edit tx, layer_ids)
  finds.map(find => place(find, usages, homes))
}

fn place(find: Grounds, usages: [Usage], homes: Map<LayerId, Home>) -> Place {
  if find.struck_out_reason is not none { return Place {} }

  evidence = Evidence {
    id: find.id,
    number: find.first_number,
    trench: find.trench,
    found_on: find.found_on,
    is_label_in_doubt: find.is_label_in_doubt,
  }

  // A decision only outranks the doubt that stood when it was made.
  has_new_doubt = find.is_label_in_doubt and find.is_relabeled_since_decision
  decision = if has_new_doubt { none } else { find.decided_layer_id }
  layer_id = decision else match sorting.place(evidence, usages) {
    :placed(sorted_into) => sorted_into
    :held(hold_reason) => return Place { hold_reason }
  }

  home = homes.get(layer_id) else panic("each layer that a find could be in was loaded")
  Place { layer_id: home.home_id, correct_number: home.number }
}

// A merged layer's usages count for the layer that it's merged into.
fn usages_of(edit tx: Tx, numbers: [Number]) -> List<Usage> {
  tx.all<Usage>("""
    select coalesce(layer.merged_into, layer.id) as layer_id, numbering.number,
      trench, first_day, last_day, after_find_id, unused_by is not null as is_unused
    from {access.numberings()} join {access.layers()} on layer.id = layer_id
    where numbering.number = any({numbers})
    """)
}

// Where a layer's finds go: to the layer that it's merged into, or else to itself.
data Home is Row { id: LayerId, home_id: LayerId, number: Number }

fn homes_of(edit tx: Tx, ids: [LayerId]) -> Map<LayerId, Home> {
  homes = tx.all<Home>("""
    select id, coalesce(merged_into, id) as home_id, number from {access.layers()}
    where id = any({ids})
    """)
  Map.of(homes, home => (home.id, home))
}
