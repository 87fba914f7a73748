// Decides which layer a find came from. This reads no data of its own, so that it can be proved.
import json { Json }
import sql { Row }
import time { Date }
import ./access { FindId, LayerId }
import ./names { Name, Number }

// What was recorded about a find on site. The number is the one on its first label.
pub data Evidence {
  id: FindId,
  number: Number,
  trench: Name?,
  found_on: Date?,
  is_label_in_doubt: Bool,  // A check saw a context number on it that nothing accounts for.
}

// Says that a number stood for a layer in one trench, from one day to another.
pub data Usage is Row {
  layer_id: LayerId,
  number: Number,
  trench: Name,
  first_day: Date,
  last_day: Date?,
  // The last find that was registered before the layer got this number. That one and those before
  // it can't have meant this layer by it. It's 0 for the number that the layer had on site.
  after_find_id: FindId,
  is_unused: Bool,  // A registrar has said that the number was never used for it on site.
}

pub type HoldReason = no_trench | no_date | no_layer | several_layers | label_in_doubt
pub HoldReason is Json
pub HoldReason is Row

pub type Placement = placed(LayerId) | held(HoldReason)

fn fits(usage: Usage, find: Evidence) -> Bool {
  claim result == could_come_from(find, usage)

  day = find.found_on else return false
  if usage.number != find.number or find.trench != usage.trench { return false }
  if usage.is_unused or find.id <= usage.after_find_id { return false }
  if usage.last_day is some(last) and day > last { return false }
  day >= usage.first_day
}

spec fn could_come_from(find: Evidence, usage: Usage) -> Bool {
  find.number == usage.number
    and not usage.is_unused
    and find.id > usage.after_find_id
    and find.trench is some(trench)
    and trench == usage.trench
    and find.found_on is some(day)
    and usage.first_day <= day
    and (if usage.last_day is some(last) { day <= last })
}

pub fn place(find: Evidence, usages: [Usage]) -> Placement {
  // Nothing is guessed: a find fits the layer that it's placed in, and it fits no other.
  claim if result is :placed(layer_id) {
    (any usage in usages { could_come_from(find, usage) and usage.layer_id == layer_id })
      and every usage in usages {
        if could_come_from(find, usage) { usage.layer_id == layer_id }
      }
  }

  // It never ends up in a layer that wasn't dug in its trench.
  claim if result is :placed(layer_id) {
    any usage in usages {
      usage.layer_id == layer_id and find.trench == some(usage.trench)
    }
  }

  // Nor in one for which its number is called unused, unless that was given again before it came.
  claim if result is :placed(layer_id) {
    any usage in usages {
      usage.layer_id == layer_id
        and usage.number == find.number
        and not usage.is_unused
        and usage.after_find_id < find.id
    }
  }

  // A label that's in doubt gets it held, ahead of any other reason.
  claim if find.is_label_in_doubt { result == :held(:label_in_doubt) }

  // It's only held for a reason that's true.
  claim if result is :held(reason) {
    match reason {
      :label_in_doubt => find.is_label_in_doubt
      :no_trench => find.trench is none
      :no_date => find.found_on is none
      :no_layer => every usage in usages { not could_come_from(find, usage) }
      :several_layers => any one in usages {
        any other in usages {
          could_come_from(find, one)
            and could_come_from(find, other)
            and one.layer_id != other.layer_id
        }
      }
    }
  }

  if find.is_label_in_doubt { return :held(:label_in_doubt) }
  if find.trench is none { return :held(:no_trench) }
  if find.found_on is none { return :held(:no_date) }

  first = usages.first_where(usage => fits(usage, find)) else return :held(:no_layer)
  if usages.any(usage => fits(usage, find) and usage.layer_id != first.layer_id) {
    return :held(:several_layers)
  }

  :placed(first.layer_id)
}
