// Why a change keeps the saved unmetered days right.
part of facts

pub type Surveys = store.Table<Id, Survey, store.InMemory, SurveyIndexes>
pub type SavedDays = store.Table<(Id, Day), List<Id>>

pub spec fn is_saved_unmetered(saved: SavedDays, meter: Id, block: Id, day: Day) -> Bool {
  saved.row((meter, day)) is some(blocks) and blocks.has(block)
}

// The surveys and the saved days may be from another state than the events.
pub spec fn surveys_match(surveys: Surveys, saved: SavedDays, events: State) -> Bool {
  opaque
  every meter: Id {
    every block: Id {
      every day: Day {
        match surveys.row(meter) {
          none => not is_saved_unmetered(saved, meter, block, day)
            and not is_unmetered_by(events, meter, block, day)
          some(survey) => if day < survey.next_day {
            is_saved_unmetered(saved, meter, block, day)
              == is_unmetered_by(events, meter, block, day)
          }
        }
      }
    }
  }
}

// Whether what a change saves of surveys is right for the events that it began with.
pub spec fn saves_only_unmetered(before: State, after: State) -> Bool {
  if are_volumes_apart(before) and are_surveys_sound(before) {
    surveys_match(after.surveys, after.unmetered_days, before)
  }
}

// Whether each survey is at least as far back as it was, and as far back as each of its `starts`.
pub spec fn are_taken_back(was: Surveys, now: Surveys, starts: [(Id, Moment)]) -> Bool {
  every meter: Id {
    if was.row(meter) is some(earlier) {
      now.row(meter) is some(survey) and survey.next_day <= earlier.next_day
    }
  }
    and every start in starts {
      now.row(start.0) is some(survey) and every day: Day {
        if day < survey.next_day { calendar.end_of(day) <= start.1 }
      }
    }
}

pub spec fn starts_by(starts: [(Id, Moment)], meter: Id, at: Moment) -> Bool {
  any start in starts { start.0 == meter and start.1 <= at }
}

// Whether `starts` go back to each report of this device, if it's a valve.
pub spec fn has_reports(state: State, starts: [(Id, Moment)], id: Id) -> Bool {
  every at: Moment {
    if state.devices.row(id) is some(:valve(valve)) and state.positions.row((id, at)) is not none {
      starts_by(starts, valve.meter, at)
    }
  }
}

// Whether `starts` go back to every event that a change has edited, or moved with its valve.
pub spec fn has_edits(before: State, after: State, starts: [(Id, Moment)]) -> Bool {
  every meter: Id {
    every from: Moment {
      after.volumes.row((meter, from)) == before.volumes.row((meter, from))
        or starts_by(starts, meter, from)
    }
  }
    and every id: Id {
      every at: Moment {
        if after.devices.row(id) is some(:valve(valve))
            and after.positions.row((id, at)) != before.positions.row((id, at)) {
          starts_by(starts, valve.meter, at)
        }
      }
    }
    and every id: Id {
      after.devices.row(id) == before.devices.row(id)
        or (has_reports(before, starts, id) and has_reports(after, starts, id))
    }
}

proof fn same_time(before: State, after: State, id: Id, meter: Id, from: Moment, to: Moment) {
  require every at: Moment {
    if at < to {
      after.positions.row((id, at)) == before.positions.row((id, at))
        and after.volumes.row((meter, at)) == before.volumes.row((meter, at))
    }
  }

  claim unmetered_time(after, id, meter, from, to) == unmetered_time(before, id, meter, from, to)
  decreases to.micros() - from.micros()

  if from < to {
    spec last = to - 1us
    same_time(before, after, id, meter, from, last)
  }
}

pub proof fn no_time(state: State, id: Id, meter: Id, from: Moment, to: Moment) {
  require every moment: Moment {
    if from <= moment < to {
      not is_open(state, id, moment) or is_metered(state, meter, moment)
    }
  }

  claim unmetered_time(state, id, meter, from, to) == 0
  decreases to.micros() - from.micros()

  if from < to { no_time(state, id, meter, from, to - 1us) }
}

proof fn same_unmetered(
  before: State,
  after: State,
  starts: [(Id, Moment)],
  meter: Id,
  block: Id,
  day: Day,
) {
  require has_edits(before, after, starts)
  require every start in starts { start.0 != meter or calendar.end_of(day) <= start.1 }
  claim is_unmetered_by(after, meter, block, day) == is_unmetered_by(before, meter, block, day)

  spec (from, to) = (calendar.start_of(day), calendar.end_of(day))
  prove every at: Moment { at >= to or not starts_by(starts, meter, at) }
  prove every id: Id {
    if after.devices.row(id) == before.devices.row(id)
        and after.devices.row(id) is some(:valve(valve))
        and valve.meter == meter {
      is_valve_unmetered(after, id, meter, day) == is_valve_unmetered(before, id, meter, day)
    }
  } by {
    same_time(before, after, id, meter, from, to)
  }

  prove every id: Id {
    if after.devices.row(id) != before.devices.row(id)
        and before.devices.row(id) is some(:valve(valve))
        and valve.meter == meter {
      not is_valve_unmetered(before, id, meter, day)
    }
  } by {
    no_time(before, id, meter, from, to)
  }

  prove every id: Id {
    if after.devices.row(id) != before.devices.row(id)
        and after.devices.row(id) is some(:valve(valve))
        and valve.meter == meter {
      not is_valve_unmetered(after, id, meter, day)
    }
  } by {
    // A corrected valve had no report by the end of this day, or it would be among the starts.
    prove every at: Moment { at >= to or after.positions.row((id, at)) is none }
    no_time(after, id, meter, from, to)
  }
}

pub proof fn surveys_stay_sound(before: State, was: Surveys, after: State, starts: [(Id, Moment)]) {
  require surveys_match(was, after.unmetered_days, before)
  require has_edits(before, after, starts), are_taken_back(was, after.surveys, starts)
  claim are_surveys_sound(after)

  prove every meter: Id {
    every block: Id {
      every day: Day {
        if after.surveys.row(meter) is none
            or (after.surveys.row(meter) is some(survey) and day < survey.next_day) {
          is_unmetered_by(after, meter, block, day) == is_unmetered_by(before, meter, block, day)
        }
      }
    }
  } by {
    same_unmetered(before, after, starts, meter, block, day)
  }
}

pub proof fn surveys_alter_nothing(before: State, after: State) {
  require are_divisions_sound(before),
    has_same_events(before, after),
    identical(before.batches, after.batches)
  claim are_divisions_sound(after)

  divisions_stay_sound(before, after, after, [])
}
