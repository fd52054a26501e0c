// Why a change keeps the store sound.
part of facts

// Whether `after` is `before` with one change's edits, which is all that `all_changes` can compare.
pub spec fn is_edit_of<K: store.SavedKey, V: Copy + Owned, In: store.Place<V>, By: store.Indexes<K, V>>(
  after: store.Table<K, V, In, By>,
  before: store.Table<K, V, In, By>,
) -> Bool {
  identical(after.origin(), before.contents()) and identical(before.origin(), before.contents())
}

pub spec fn has_none_between(state: State, meter: Id, from: Moment, to: Moment) -> Bool {
  every at: Moment {
    if from < at < to { state.volumes.row((meter, at)) is none }
  }
}

// Whether a volume is clear of the one just before it, and of the one just after.
pub spec fn clears_neighbors(state: State, meter: Id, volume: Volume) -> Bool {
  opaque
  every at: Moment {
    if state.volumes.row((meter, at)) is some(other) {
      (if at < volume.from and has_none_between(state, meter, at, volume.from) {
        other.to <= volume.from
      })
        and (if volume.from < at and has_none_between(state, meter, volume.from, at) {
          volume.to <= other.from
        })
    }
  }
}

pub spec fn fits(state: State, key: (Id, Moment)) -> Bool {
  if state.volumes.row(key) is some(volume) {
    volume.from == key.1 and key.1 < calendar.end_of_time and clears_neighbors(state, key.0, volume)
  }
}

pub spec fn new_volumes_fit(before: State, after: State) -> Bool {
  every key: (Id, Moment) {
    after.volumes.row(key) == before.volumes.row(key) or fits(after, key)
  }
}

proof fn ends_before(before: State, after: State, meter: Id, from: Moment, later: Moment) {
  require are_volumes_apart(before), new_volumes_fit(before, after)
  require from < later, after.volumes.row((meter, later)) is not none
  claim if after.volumes.row((meter, from)) is some(volume) { volume.to <= later }
  decreases later.micros() - from.micros()

  prove every at: Moment {
    if from < at < later and after.volumes.row((meter, at)) is not none {
      if after.volumes.row((meter, from)) is some(volume) { volume.to <= at }
    }
  } by {
    ends_before(before, after, meter, from, at)
  }

  prove after.volumes.row((meter, from)) == before.volumes.row((meter, from))
    or fits(after, (meter, from))
  prove after.volumes.row((meter, later)) == before.volumes.row((meter, later))
    or fits(after, (meter, later))
}

pub proof fn volumes_stay_apart(before: State, after: State) {
  require are_volumes_apart(before), new_volumes_fit(before, after)
  claim are_volumes_apart(after)

  prove every meter: Id {
    every from: Moment {
      every later: Moment {
        if from < later and after.volumes.row((meter, later)) is not none {
          if after.volumes.row((meter, from)) is some(volume) { volume.to <= later }
        }
      }
    }
  } by {
    ends_before(before, after, meter, from, later)
  }
}
