// The job that surveys each meter's days in order, and saves those that are unmetered. A read then
// goes through the events of only the days that the job hasn't reached.
import time
import ./calendar
import ./facts
import ./state { State, Survey }
import ./units { Day, Id }
import ./unmetered { UnmeteredDay }

// How many days' events are gone through at once. The job takes fewer, since writers wait for it.
const days_per_read = 31
const days_per_step = 7

// Each block's list counts back from the last day.
pub type UnmeteredDays { last: Day, days: Map<Id, List<Bool>> = Map() }

pub fn UnmeteredDays.has(self, block: Id, day: Day) -> Bool {
  @days.get(block)?.get(time.days_between(day, @last)) else false
}

pub fn UnmeteredDays.of(state: State, meters: [Id], first: Day, last: Day) -> UnmeteredDays {
  claim every block: Id {
    every day: Day {
      if can_trust_surveys(state) and first <= day <= last {
        result.has(block, day)
          == any meter in meters { facts.is_unmetered_by(state, meter, block, day) }
      }
    }
  }

  var found = UnmeteredDays { last }
  for done, meter in meters {
    invariant every block: Id {
      every day: Day {
        if can_trust_surveys(state) and first <= day <= last {
          found.has(block, day)
            == any i in 0..done { facts.is_unmetered_by(state, meters[i], block, day) }
        }
      }
    }

    survey = state.surveys.get(meter) else continue
    found.add_saved(state, meter, survey.next_day)
    found.add_unsurveyed(state, meter, max(first, survey.next_day))
  }

  found
}

// A day that isn't surveyed yet is read from the volumes, so those have to be apart too.
spec fn can_trust_surveys(state: State) -> Bool {
  facts.are_volumes_apart(state) and facts.are_surveys_sound(state)
}

fn UnmeteredDays.add_saved(edit self, state: State, meter: Id, next_day: Day) {
  claim @last == old @last
  claim every block: Id {
    every day: Day {
      @has(block, day)
        == ((old self).has(block, day)
          or (day < next_day
            and day <= @last
            and facts.is_saved_unmetered(state.unmetered_days, meter, block, day)))
    }
  }

  keys = state.unmetered_days.all().under(meter).keys()
  prove every key in keys { key.0 == meter }
  prove every day: Day {
    if state.unmetered_days.row((meter, day)) is not none { keys.has((meter, day)) }
  }

  for done, (_, date) in keys {
    invariant every block: Id {
      every day: Day {
        @has(block, day)
          == ((old self).has(block, day)
            or (day < next_day
              and day <= @last
              and keys[..done].has((meter, day))
              and facts.is_saved_unmetered(state.unmetered_days, meter, block, day)))
      }
    }

    if date >= next_day or date > @last { continue }
    blocks = state.unmetered_days.get((meter, date)) else panic("the walk found this key")
    @add(blocks.map(block => UnmeteredDay { block, day: date }))
  }
}

fn UnmeteredDays.add_unsurveyed(edit self, state: State, meter: Id, first: Day) {
  claim @last == old @last
  claim every block: Id {
    every day: Day {
      if facts.are_volumes_apart(state) {
        @has(block, day)
          == ((old self).has(block, day)
            or (first <= day <= @last and facts.is_unmetered_by(state, meter, block, day)))
      }
    }
  }

  var from: time.Date = first
  while from <= @last {
    invariant @last == old @last and first <= from
    invariant every block: Id {
      every day: Day {
        if facts.are_volumes_apart(state) {
          @has(block, day)
            == ((old self).has(block, day)
              or (first <= day <= @last
                and day < from
                and facts.is_unmetered_by(state, meter, block, day)))
        }
      }
    }

    to = stretch_end(from, days_per_read, @last)
    @add(unmetered.of_meter(state, meter, from, to))
    from = calendar.shifted(to, 1)
  }
}

fn UnmeteredDays.add(edit self, found: [UnmeteredDay]) {
  claim @last == old @last
  claim every block: Id {
    every day: Day {
      @has(block, day) == ((old self).has(block, day) or found.has(UnmeteredDay { block, day }))
    }
  }

  for done, it in found {
    invariant every block: Id {
      every day: Day {
        @has(block, day)
          == ((old self).has(block, day) or found[..done].has(UnmeteredDay { block, day }))
      }
    }

    days_back = time.days_between(it.day, @last)
    edit days = @days.get_or_insert(it.block, [])
    days.grow_to(days_back + 1, false)
    days[days_back] = true
  }
}

fn stretch_end(first: Day, days: Int, last: Day) -> Day {
  claim if first <= last and days > 0 { first <= result <= last }

  min(calendar.shifted(first, days - 1), last)
}

// Saves which of the next few days were unmetered, and says when to go on.
pub fn save_next_step(edit state: State, meter: Id, now: Moment) {
  claim identical(state, State {
    ..old state,
    surveys: state.surveys,
    unmetered_days: state.unmetered_days,
  })

  claim facts.saves_only_unmetered(old state, state)

  spec before = state
  first = (state.surveys.get(meter) else panic("a survey that's due is there")).next_day
  today = calendar.day_of(now)
  var next_day = first
  if first < today {
    last = stretch_end(first, days_per_step, calendar.shifted(today, -1))
    found = unmetered.of_meter(state, meter, first, last)
    for done, date in first.through(last) {
      invariant every id: Id {
        every block: Id {
          every day: Day {
            facts.is_saved_unmetered(state.unmetered_days, id, block, day)
              == if id == meter and 0 <= time.epoch_day(day) - time.epoch_day(first) < done {
                found.has(UnmeteredDay { block, day })
              } else {
                facts.is_saved_unmetered(before.unmetered_days, id, block, day)
              }
          }
        }
      }

      blocks = found.filter(it => it.day == date).map(it => it.block)
      prove every block: Id {
        blocks.has(block) == found.has(UnmeteredDay { block, day: date })
      }

      if blocks.is_empty() {
        state.unmetered_days.remove((meter, date))
      } else {
        state.unmetered_days.put((meter, date), blocks)
      }
    }

    next_day = calendar.shifted(last, 1)
  }

  // The job keeps a step only if it changes its row's time, which is `now` at the latest. So if the
  // next day is already over, the survey is due just after that.
  state.surveys.put(meter, Survey { next_day, due: max(calendar.end_of(next_day), now + 1ms) })
}
