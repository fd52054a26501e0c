// The stored data, and the rules that every change to it has to pass.
import server/saved_state { Tx }
import server/store
import ./access { manager_role }
import ./units { CropFactor, Day, Id, Name, Percent, SquareMeters }

pub data Block {
  name: Name,
  area_m2: SquareMeters,
  crop_factor: CropFactor,
  first_day: Day,
  opening_percent: Percent,  // How full the soil is as the first day begins.
}

pub type State { pub blocks: store.Table<Id, Block> = store.Table.new(max_rows: 2_000) }
pub State is store.Tables

pub const database = saved_state.Database<State>.new()

pub State is saved_state.Stored {
  fn rules(before: State, after: State, edit tx: Tx) {
    // A new table won't compile until it's listed here.
    State { blocks } = after

    is_manager = tx.role == manager_role
    layout_by_manager = blocks.all_changes(before.blocks, (_, _, _) => is_manager)
    tx.guard_rule("only the manager lays out the vineyard", layout_by_manager)
  }
}
