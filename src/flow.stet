// Where each meter's water went, as reports read it. A batch that isn't saved yet is divided from
// the events, so a valve's late report moves the water at once.
import json { Json }
import time
import ./batches
import ./calendar
import ./division { Portion, liters_to }
import ./facts
import ./state { State }
import ./units { Day, Id, Liters }

// Returns one portion for each of these days and each place that the meter's water went to.
pub fn portions(state: State, meter: Id, first: Day, last: Day) -> List<Portion> {
  // A block gets water only on a day when its valve was open, and a leak needs them all closed.
  claim if facts.are_divisions_sound(state) {
    every portion in result { facts.is_explained(state, meter, portion.block, portion.day) }
  }

  // No liter is lost or counted twice, whether its batch is pending or saved.
  claim every portion in result { first <= portion.day <= last }
  claim if facts.are_divisions_sound(state) and facts.covers(state, meter, first, last) {
    result.sum(portion => portion.liters) == facts.metered_liters(state, meter)
  }

  // A day has all that was saved for it, wherever the period begins.
  claim every day: Day {
    every block: Id? {
      if facts.are_divisions_sound(state)
          and first <= day <= last
          and facts.is_settled(state, meter, day) {
        liters_to(block, day, result) == facts.saved_liters(state, meter, block, day)
      }
    }
  }

  // A batch's date is in UTC, where a day in Chile runs into the next.
  earliest = time.date(first.start_of_day() - division.longest_volume)
  dates = earliest.through(calendar.shifted(last, 1))
  spec start = time.epoch_day(earliest)
  prove start == time.epoch_day(first) - 32
  var found = List<Portion>()
  for done, date in dates {
    invariant every portion in found { first <= portion.day <= last }
    invariant if facts.are_divisions_sound(state) {
      every portion in found { facts.is_explained(state, meter, portion.block, portion.day) }
    }

    invariant if facts.are_divisions_sound(state) and facts.covers(state, meter, first, last) {
      found.sum(portion => portion.liters)
        == facts.metered_between(state, meter, start, start + done)
    }

    invariant every day: Day {
      every block: Id? {
        if facts.are_divisions_sound(state)
            and first <= day <= last
            and facts.is_settled(state, meter, day) {
          liters_to(block, day, found)
            == facts.saved_between(state, meter, start, start + done, block, day)
        }
      }
    }

    proof facts.metered_up_to(state, meter, start, date)
    prove every day: Day {
      every block: Id? {
        facts.saved_between(state, meter, start, start + done + 1, block, day)
          == facts.saved_between(state, meter, start, start + done, block, day)
            + if state.batches.row((meter, date)) is some(row) {
              facts.saved_in(row, block, day)
            } else {
              0
            }
      }
    } by {
      facts.saved_up_to(state, meter, start, date, block, day)
    }

    found.append(batch_portions(state, meter, date, first, last))
  }

  prove every day: Day {
    every block: Id? {
      if facts.are_divisions_sound(state) and first <= day <= last {
        facts.saved_between(state, meter, start, start + dates.size, block, day)
          == facts.saved_liters(state, meter, block, day)
      }
    }
  } by {
    facts.none_saved_outside(state, meter, start, start + dates.size, block, day)
  }

  prove if facts.are_divisions_sound(state) and facts.covers(state, meter, first, last) {
    facts.metered_between(state, meter, start, start + dates.size)
      == facts.metered_liters(state, meter)
  } by {
    facts.none_metered_outside(state, meter, first, last, start, start + dates.size)
  }

  division.merged(found)
}

// Whether a report has worked out each meter's water once at most, however many blocks share it.
pub spec fn reads_each_meter_once() -> Bool {
  every id: Id { portions(meter: id).calls.size <= 1 }
}

// Returns what one batch has for these days.
fn batch_portions(
  state: State,
  meter: Id,
  batch: time.Date,
  first: Day,
  last: Day,
) -> List<Portion> {
  claim every portion in result { first <= portion.day <= last }
  claim if facts.are_divisions_sound(state) {
    every portion in result { facts.is_explained(state, meter, portion.block, portion.day) }
  }

  claim if facts.are_divisions_sound(state) and facts.covers(state, meter, first, last) {
    result.sum(portion => portion.liters)
      == if state.batches.row((meter, batch)) is none {
        0
      } else {
        facts.batch_liters(state, meter, batch)
      }
  }

  claim every day: Day {
    every block: Id? {
      if facts.are_divisions_sound(state)
          and first <= day <= last
          and facts.is_settled(state, meter, day) {
        liters_to(block, day, result)
          == if state.batches.row((meter, batch)) is some(row) {
            facts.saved_in(row, block, day)
          } else {
            0
          }
      }
    }
  }

  row = state.batches.get((meter, batch)) else return []
  all = batches.division_of(state, meter, batch, row.progress)

  prove if facts.are_divisions_sound(state) {
    every portion in all {
      facts.reaches(batch, portion.day)
        and facts.is_explained(state, meter, portion.block, portion.day)
    }
  } by {
    facts.stays_within_reach(state, meter, batch, all)
  }

  prove every portion in all {
    if facts.are_divisions_sound(state) and facts.covers(state, meter, first, last) {
      first <= portion.day <= last
    }
  } by {
    facts.is_covered(state, meter, first, last, portion.block, portion.day)
  }

  all.filter(portion => first <= portion.day <= last)
}

pub data Leak is Json { meter: Id, day: Day, liters: Liters }

spec fn leaked_at(meter: Id, day: Day, found: [Leak]) -> Int {
  found.sum(leak => if leak.meter == meter and leak.day == day { leak.liters } else { 0 })
}

// Returns every meter's possible leaks.
pub fn leaks(state: State, first: Day, last: Day) -> List<Leak> {
  claim if facts.are_divisions_sound(state) {
    every leak in result { facts.is_explained(state, leak.meter, none, leak.day) }
  }

  claim every meter: Id {
    every day: Day {
      if facts.are_divisions_sound(state)
          and state.devices.row(meter) is some(:meter)
          and first <= day <= last
          and facts.is_settled(state, meter, day) {
        leaked_at(meter, day, result) == facts.saved_liters(state, meter, none, day)
      }
    }
  }

  var found = List<Leak>()
  devices = state.devices.all().to_list()
  for done, (id, device) in devices {
    invariant every leak in found {
      every i in done..devices.size { devices[i].0 != leak.meter }
    }

    invariant every i in 0..done {
      every day: Day {
        if facts.are_divisions_sound(state)
            and devices[i].1 is :meter
            and first <= day <= last
            and facts.is_settled(state, devices[i].0, day) {
          leaked_at(devices[i].0, day, found) == facts.saved_liters(state, devices[i].0, none, day)
        }
      }
    }

    prove every i in 0..devices.size { i == done or devices[i].0 != id }
    prove every day: Day { leaked_at(id, day, found) == 0 }
    if device is :meter {
      found.append(leaks_among(id, portions(state, id, first, last)))
    }
  }

  found
}

fn leaks_among(meter: Id, portions: [Portion]) -> List<Leak> {
  claim every leak in result {
    leak.meter == meter
      and any portion in portions { portion.block is none and portion.day == leak.day }
  }

  claim every other: Id {
    every day: Day {
      leaked_at(other, day, result)
        == if other == meter { liters_to(none, day, portions) } else { 0 }
    }
  }

  portions
    .filter(portion => portion.block is none)
    .map(portion => Leak { meter, day: portion.day, liters: portion.liters })
}
