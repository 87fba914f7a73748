// Works out from the layers' histories which of them a separation takes out.
//
// A merged layer only points to the layer that it's in now. Once 161 has gone into 162, and 162
// into 163, both point to 163, and only their histories show that 161 came in with 162. Every build
// has saved those, so this also holds for merges that are older than the rule.
import sql { Row }
import server/db { Tx }
import server/row
import ./access { LayerId }
import ./layers { Cause }

// What a correction did to a layer, and which layer it left it in.
data Move is Row { cause: Cause, merged_into: LayerId? }

// The ids are in the order that the entries were made, across all layers.
data Entry is Row { id: Int, layer_id: LayerId, move: Move }

// Returns those of the group that were in this layer when it was merged, and haven't left it since.
pub fn brought_by(edit tx: Tx, id: LayerId, among: [LayerId]) -> List<LayerId> {
  last_alone = row.required(tx.one<Int>("""
    select id from {access.numberings()} where layer_id = {id} and merged_into is null
    order by id desc limit 1
    """))

  // The first of these is the merge that's being undone.
  own_moves = tx.all<Move>("""
    select cause, merged_into from {access.numberings()}
    where layer_id = {id} and id > {last_alone} order by id
    """)

  entries_since_inside(edit tx, id, among).filter_map((part, entries) => {
    // An older build separated a layer by itself, and added no entry for the parts that it left
    // behind. If that layer was then merged back, such a part's moves look just like its own. But
    // they began with the earlier merge, before the layer last stood alone.
    came_in_with_it = entries[0].id > last_alone

    // A correction gives the same move to every layer that it keeps together. A separation that
    // parts two of them gives a move to just one, so their lists differ from then on, even if they
    // end up in one group again.
    has_stayed_with_it = entries.map(entry => entry.move) == own_moves

    if came_in_with_it and has_stayed_with_it { part } else { none }
  })
}

// For each of the group that was once merged into this layer, returns its entries since it last
// was.
fn entries_since_inside(edit tx: Tx, id: LayerId, among: [LayerId]) -> Map<LayerId, List<Entry>> {
  entries = tx.all<Entry>("""
    select id, layer_id, cause, merged_into from {access.numberings()} join (
      select layer_id, max(id) as last_inside from {access.numberings()}
      where layer_id = any({among}) and merged_into = {id} group by layer_id
    ) former using (layer_id)
    where id > last_inside order by id
    """)
  entries.group_by(entry => entry.layer_id)
}
