// Searches of a meter's stored volumes.
import time
import ./division { Volume }
import ./facts
import ./state { State }
import ./units { Id }

// Whether a volume that begins at another time shares any of this one's. Only the last to begin
// before it can reach into it, since those that are stored don't overlap.
pub fn has_overlap(state: State, meter: Id, volume: Volume) -> Bool {
  claim result or facts.clears_neighbors(state, meter, volume)

  (earlier, later) =
    (last_before(state, meter, volume.from), first_after(state, meter, volume.from))
  (earlier is some((_, other)) and other.to > volume.from)
    or (later is some((_, next)) and next.from < volume.to)
}

// Returns the last of a meter's volumes to begin before a moment, and its key's time.
pub fn last_before(state: State, meter: Id, moment: Moment) -> (Moment, Volume)? {
  claim if result is some((from, volume)) {
    from < moment and state.volumes.row((meter, from)) == volume
  }

  claim every at: Moment {
    if at < moment and state.volumes.row((meter, at)) is not none {
      result is some((from, _)) and at <= from
    }
  }

  rows = state.volumes.all().under(meter).before((meter, moment)).reversed().limit(1).to_list()
  prove every at: Moment {
    if at < moment and state.volumes.row((meter, at)) is not none {
      rows.size == 1 and at <= rows[0].0.1
    }
  }

  [((id, from), volume)] = rows else return none
  prove id == meter
  prove state.volumes.row((id, from)) == volume
  (from, volume)
}

fn first_after(state: State, meter: Id, moment: Moment) -> (Moment, Volume)? {
  claim if result is some((from, volume)) {
    moment < from and state.volumes.row((meter, from)) == volume
  }

  claim every at: Moment {
    if moment < at and state.volumes.row((meter, at)) is not none {
      result is some((from, _)) and from <= at
    }
  }

  rows = state.volumes.all().under(meter).after((meter, moment)).limit(1).to_list()
  prove every at: Moment {
    if moment < at and state.volumes.row((meter, at)) is not none {
      rows.size == 1 and rows[0].0.1 <= at
    }
  }

  [((id, from), volume)] = rows else return none
  prove id == meter
  prove state.volumes.row((id, from)) == volume
  (from, volume)
}

pub fn in_batch(state: State, meter: Id, batch: time.Date) -> List<Volume> {
  claim result.sum(volume => volume.liters) == facts.batch_liters(state, meter, batch)
  claim every volume in result {
    any from: Moment {
      facts.is_in_batch(from, batch) and state.volumes.row((meter, from)) == volume
    }
  }

  start = batch.start_of_day()
  rows =
    state.volumes.all().under(meter).from((meter, start)).before((meter, start + 24h)).to_list()
  spec wanted =
    state.volumes.entries().filter(row => row.0.0 == meter and facts.is_in_batch(row.0.1, batch))
  prove every row in rows { row.0.0 == meter and facts.is_in_batch(row.0.1, batch) }
  prove every row in rows { state.volumes.entries().has(row) }
  prove every row in rows { wanted.has(row) }
  prove every row in wanted { rows.has(row) }
  proof same_members_sorted(rows, wanted, (a, b) => a.0.1 < b.0.1)
  proof filter_sum(
    state.volumes.entries(),
    row => row.0.0 == meter and facts.is_in_batch(row.0.1, batch),
    row => row.1.liters,
  )
  rows.map(row => row.1)
}
