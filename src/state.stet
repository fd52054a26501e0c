// The stored data, and the rules that every change to it has to pass.
import server/saved_state { Tx }
import server/store
import ./access { agronomist_role, manager_role }
import ./units { Capacity, CropFactor, Day, Id, Name, Percent, SquareMeters, Target }

pub data Block {
  name: Name,
  area_m2: SquareMeters,
  crop_factor: CropFactor,
  first_day: Day,
  opening_percent: Percent,  // How full the soil is as the first day begins.
}

pub data Soil { capacity: Capacity }

// A stage with no crop factor uses its block's.
pub data Stage { name: Name, crop_factor: CropFactor?, target: Target? }

pub type State {
  pub blocks: store.Table<Id, Block> = store.Table.new(max_rows: 2_000),

  // These are keyed by a block and the day on which they begin. Each lasts until the next begins.
  pub soils: store.Table<(Id, Day), Soil> = store.Table(),
  pub stages: store.Table<(Id, Day), Stage> = store.Table(),
}

pub State is store.Tables

pub const database = saved_state.Database<State>.new()

pub State is saved_state.Stored {
  fn rules(before: State, after: State, edit tx: Tx) {
    // A new table won't compile until it's listed here.
    State { blocks, soils, stages } = after

    is_manager = tx.role == manager_role
    layout_by_manager = blocks.all_changes(before.blocks, (_, _, _) => is_manager)
      and stages.all_changes(before.stages, (_, _, _) => is_manager)
    tx.guard_rule("only the manager lays out the vineyard", layout_by_manager)

    is_agronomist = tx.role == agronomist_role
    soils_by_agronomist = soils.all_changes(before.soils, (_, _, _) => is_agronomist)
    tx.guard_rule("only the agronomist sets soil sizes", soils_by_agronomist)
  }
}
