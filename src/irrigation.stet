// The metered water that blocks got on each day, and the days when some wasn't metered. A report
// asks for all of its blocks at once, so that a meter's water is worked out only once, however many
// of them share it.
import time
import ./division { Portion, liters_to }
import ./facts
import ./flow
import ./state { State }
import ./surveys { UnmeteredDays }
import ./units { Day, Id }

// Each block's list counts back from the last day.
pub type Irrigation {
  last: Day,
  liters: Map<Id, List<Int>> = Map(),
  pub readonly unmetered: UnmeteredDays,
}

pub fn Irrigation.on(self, block: Id, day: Day) -> Int {
  @liters.get(block)?.get(time.days_between(day, @last)) else 0
}

// Whether this has all of a block's water, from its first day to `last`.
pub spec fn Irrigation.covers(self, state: State, id: Id, last: Day) -> Bool {
  every day: Day {
    if facts.are_divisions_sound(state)
        and state.blocks.row(id) is some(block)
        and block.first_day <= day <= last {
      facts.is_irrigation(state, id, day, @on(id, day))
        and if facts.are_surveys_sound(state) {
          @unmetered.has(id, day) == facts.is_unmetered(state, id, day)
        }
    }
  }
}

pub fn Irrigation.of(state: State, blocks: [Id], last: Day) -> Irrigation {
  claim every block in blocks { result.covers(state, block, last) }
  claim flow.reads_each_meter_once()

  first = earliest_day(state, blocks) else last
  meters = meters_of(state, blocks)
  var found = Irrigation { last, unmetered: UnmeteredDays.of(state, meters, first, last) }
  spec unmetered = found.unmetered
  for done, meter in meters {
    invariant found.last == last and identical(found.unmetered, unmetered)
    invariant every id: Id {
      flow.portions(meter: id).calls.size <= if meters[..done].has(id) { 1 } else { 0 }
    }

    invariant every block: Id {
      every day: Day {
        if facts.are_divisions_sound(state) and found.on(block, day) != 0 {
          any source: Id { facts.is_explained(state, source, block, day) }
        }
      }
    }

    invariant every block: Id {
      every day: Day {
        if facts.are_divisions_sound(state)
            and first <= day <= last
            and facts.is_block_settled(state, block, day) {
          found.on(block, day) == facts.saved_by(state, meters[..done], block, day)
        }
      }
    }

    prove not meters[..done].has(meter)
    prove every block: Id {
      every day: Day {
        facts.saved_by(state, meters[..done + 1], block, day)
          == facts.saved_by(state, meters[..done], block, day)
            + facts.saved_liters(state, meter, block, day)
      }
    } by {
      facts.saved_by_one_more(state, meters, done, block, day)
    }

    portions = flow.portions(state, meter, first, last)
    prove every block: Id {
      every day: Day {
        if facts.are_divisions_sound(state) and liters_to(block, day, portions) != 0 {
          facts.is_explained(state, meter, block, day)
        }
      }
    }

    prove every block: Id {
      every day: Day {
        if facts.are_divisions_sound(state) and not facts.feeds(state, meter, block) {
          liters_to(block, day, portions) == 0 and facts.saved_liters(state, meter, block, day) == 0
        }
      }
    } by {
      facts.none_saved_unless_fed(state, meter, block, day)
    }

    found.add(portions)
  }

  prove every block in blocks {
    every day: Day {
      if facts.are_divisions_sound(state) {
        facts.saved_by(state, meters, block, day) == facts.saved_irrigation(state, block, day)
      }
    }
  } by {
    facts.only_its_meters_feed(state, meters, block, day)
  }

  found
}

fn Irrigation.add(edit self, portions: [Portion]) {
  claim @last == old @last and identical(@unmetered, old @unmetered)
  claim every block: Id {
    every day: Day {
      @on(block, day) == (old self).on(block, day) + liters_to(block, day, portions)
    }
  }

  for done, portion in portions {
    invariant every block: Id {
      every day: Day {
        @on(block, day) == (old self).on(block, day) + liters_to(block, day, portions[..done])
      }
    }

    block = portion.block else continue
    days_back = time.days_between(portion.day, @last)
    edit days = @liters.get_or_insert(block, [])
    days.grow_to(days_back + 1, 0)
    days[days_back] += portion.liters
  }
}

fn earliest_day(state: State, blocks: [Id]) -> Day? {
  claim every id in blocks {
    if state.blocks.row(id) is some(block) { result is some(first) and first <= block.first_day }
  }

  blocks.map(id => (state.blocks.get(id) else panic("the caller found this block")).first_day).min()
}

fn meters_of(state: State, blocks: [Id]) -> List<Id> {
  claim every block in blocks {
    every meter: Id {
      if facts.feeds(state, meter, block) { result.has(meter) }
    }
  }

  claim every j in 0..result.size {
    every i in 0..j { result[i] != result[j] }
  }

  var meters = Set<Id>()
  for done, block in blocks {
    invariant every i in 0..done {
      every meter: Id {
        if facts.feeds(state, meter, blocks[i]) { meters.has(meter) }
      }
    }

    add_meters(edit meters, state, block)
  }

  meters.keys()
}

fn add_meters(edit meters: Set<Id>, state: State, block: Id) {
  claim every meter: Id {
    if (old meters).has(meter) or facts.feeds(state, meter, block) { meters.has(meter) }
  }

  devices = state.devices.all_with_key(it => it.of_block, block).to_list()
  prove every id: Id {
    if state.devices.row(id) is some(:valve(valve)) and valve.block == block {
      any row in devices { row.0 == id }
    }
  }

  for done, (_, device) in devices {
    invariant every i in 0..done {
      if devices[i].1 is :valve(valve) { meters.has(valve.meter) }
    }

    if device is :valve(valve) { meters.add(valve.meter) }
  }
}
