// A block's day is unmetered if one of its valves was open for too long while its meter said
// nothing. No water is guessed for such a day, so it isn't judged. This finds them from the events.
import time
import ./calendar
import ./division { Opening, Span }
import ./facts
import ./open_times
import ./state { State, Valve }
import ./units { Day, Id }
import ./volume_search

// How long a valve may be open in one day, in all, at times that its meter doesn't report.
const max_unmetered_time = 10m

pub data UnmeteredDay { block: Id, day: Day }

// Returns those of one meter's valves on these days.
pub fn of_meter(state: State, meter: Id, first: Day, last: Day) -> List<UnmeteredDay> {
  claim every block: Id {
    every day: Day {
      if facts.are_volumes_apart(state) {
        result.has(UnmeteredDay { block, day })
          == (first <= day <= last and facts.is_unmetered_by(state, meter, block, day))
      }
    }
  }

  silent = silences(state, meter, span_of(first, last))
  valves = state.devices.all_with_key(it => it.valve_of_meter, meter).to_list()
  prove every id: Id {
    if state.devices.row(id) is some(:valve(valve)) and valve.meter == meter {
      any row in valves { row.0 == id }
    }
  }

  var found = List<UnmeteredDay>()
  for done, (id, device) in valves {
    invariant every it in found {
      if facts.are_volumes_apart(state) {
        first <= it.day <= last and facts.is_unmetered_by(state, meter, it.block, it.day)
      }
    }

    invariant every i in 0..done {
      every day: Day {
        if facts.are_volumes_apart(state)
            and first <= day <= last
            and valves[i].1 is :valve(valve)
            and facts.is_valve_unmetered(state, valves[i].0, meter, day) {
          found.has(UnmeteredDay { block: valve.block, day })
        }
      }
    }

    :valve(valve) = device else panic("only valves are in that index")
    prove state.devices.row(id) == some(device) and valve.meter == meter
    found.append(of_valve(state, id, valve, first, last, silent))
  }

  found
}

fn span_of(first: Day, last: Day) -> Span {
  Span { from: calendar.start_of(first), to: calendar.end_of(last) }
}

fn of_valve(
  state: State,
  id: Id,
  valve: Valve,
  first: Day,
  last: Day,
  silent: [Span],
) -> List<UnmeteredDay> {
  spec is_exact = are_silences(state, valve.meter, span_of(first, last), silent)
  claim every it in result { it.block == valve.block and first <= it.day <= last }
  claim every day: Day {
    if is_exact and first <= day <= last {
      result.has(UnmeteredDay { block: valve.block, day })
        == facts.is_valve_unmetered(state, id, valve.meter, day)
    }
  }

  unmetered = unmetered_spans(state, id, valve, span_of(first, last), silent)
  var found = List<UnmeteredDay>()
  days = first.through(last)
  for done, date in days {
    invariant every it in found {
      it.block == valve.block
        and first <= it.day
        and time.epoch_day(it.day) < time.epoch_day(first) + done
    }

    invariant every day: Day {
      if is_exact and first <= day and time.epoch_day(day) < time.epoch_day(first) + done {
        found.has(UnmeteredDay { block: valve.block, day })
          == facts.is_valve_unmetered(state, id, valve.meter, day)
      }
    }

    day: Day = date
    span = span_of(day, day)
    proof calendar.days_are_in_order(first, day)
    proof calendar.days_are_in_order(day, last)
    prove if is_exact {
      shared_micros(span.from, span.to, unmetered)
        == facts.unmetered_time(state, id, valve.meter, span.from, span.to)
    } by {
      counts_each_moment(state, id, valve.meter, unmetered, span.from, span.to)
    }

    if micros_within(span, unmetered) > max_unmetered_time.micros() {
      found.push(UnmeteredDay { block: valve.block, day })
    }
  }

  found
}

spec fn is_among(moment: Moment, spans: [Span]) -> Bool {
  any span in spans { span.from <= moment < span.to }
}

spec fn are_in_order(spans: [Span]) -> Bool {
  every j in 0..spans.size {
    every i in 0..j { spans[i].to <= spans[j].from }
  }
}

spec fn are_silences(state: State, meter: Id, whole: Span, spans: [Span]) -> Bool {
  are_in_order(spans) and every moment: Moment {
    if whole.from <= moment < whole.to {
      is_among(moment, spans) != facts.is_metered(state, meter, moment)
    }
  }
}

// When none of the meter's volumes ran.
fn silences(state: State, meter: Id, whole: Span) -> List<Span> {
  claim if facts.are_volumes_apart(state) { are_silences(state, meter, whole, result) }

  Span { from, to } = whole
  var found = List<Span>(), reached = from
  if volume_search.last_before(state, meter, from) is some((_, earlier)) {
    reached = max(from, earlier.to)
  }

  rows = state.volumes.all().under(meter).from((meter, from)).before((meter, to)).to_list()
  prove every row in rows {
    row.0.0 == meter and from <= row.0.1 < to and state.volumes.row((meter, row.0.1)) == row.1
  }

  prove every j in 0..rows.size {
    every i in 0..j { rows[i].0.1 < rows[j].0.1 }
  }

  prove every at: Moment {
    if from <= at < to and state.volumes.row((meter, at)) is not none {
      any row in rows { row.0.1 == at }
    }
  }

  spec apart = facts.are_volumes_apart(state)
  for done, (_, volume) in rows {
    invariant if apart {
      from <= reached and are_in_order(found) and every span in found { span.to <= reached }
    }

    invariant if apart {
      every i in done..rows.size { reached <= rows[i].0.1 }
    }

    invariant if apart {
      every at: Moment {
        if at < to and state.volumes.row((meter, at)) is some(other) {
          other.to <= reached or (done < rows.size and rows[done].0.1 <= at)
        }
      }
    }

    invariant if apart {
      every moment: Moment {
        if from <= moment < reached {
          is_among(moment, found) != facts.is_metered(state, meter, moment)
        }
      }
    }

    prove if apart { volume.from == rows[done].0.1 }
    prove every moment: Moment {
      if apart and reached <= moment < volume.to {
        facts.is_metered(state, meter, moment) == (volume.from <= moment)
      }
    }

    if reached < volume.from { found.push(Span { from: reached, to: volume.from }) }
    reached = volume.to
  }

  prove every moment: Moment {
    if apart and reached <= moment < to { not facts.is_metered(state, meter, moment) }
  }

  if reached < to { found.push(Span { from: reached, to }) }
  found
}

// When a valve was open during its meter's silences.
fn unmetered_spans(state: State, id: Id, valve: Valve, whole: Span, silent: [Span]) -> List<Span> {
  claim if are_silences(state, valve.meter, whole, silent) {
    are_in_order(result) and every moment: Moment {
      if whole.from <= moment < whole.to {
        is_among(moment, result)
          == (facts.is_open(state, id, moment) and not facts.is_metered(state, valve.meter, moment))
      }
    }
  }

  if silent.is_empty() { return [] }  // Then the valve's reports needn't be read.
  overlaps(open_times.of_valve(state, id, valve, whole.from, whole.to), silent)
}

// The times that are in both lists.
fn overlaps(openings: [Opening], silent: [Span]) -> List<Span> {
  spec ordered = are_in_order(silent) and every b in 0..openings.size {
    every a in 0..b { openings[a].to <= openings[b].from }
  }

  claim if ordered {
    are_in_order(result) and every moment: Moment {
      is_among(moment, result)
        == (not division.is_all_closed(moment, openings) and is_among(moment, silent))
    }
  }

  var found = List<Span>(), i = 0, j = 0
  while i < openings.size and j < silent.size {
    invariant if ordered {
      every span in found {
        every a in i..openings.size { span.to <= openings[a].from }
          or every b in j..silent.size { span.to <= silent[b].from }
      }
    }

    invariant every span in found {
      any opening in openings { opening.from <= span.from and span.to <= opening.to }
        and any other in silent { other.from <= span.from and span.to <= other.to }
    }

    invariant every moment: Moment {
      every a in 0..openings.size {
        every b in 0..silent.size {
          if ordered
              and (a < i or b < j)
              and openings[a].has(moment)
              and silent[b].from <= moment < silent[b].to {
            is_among(moment, found)
          }
        }
      }
    }

    (from, to) = (max(openings[i].from, silent[j].from), min(openings[i].to, silent[j].to))
    if from < to { found.push(Span { from, to }) }
    if openings[i].to <= silent[j].to { i += 1 } else { j += 1 }
  }

  found
}

spec fn shared_micros(from: Moment, to: Moment, spans: [Span]) -> Int {
  spans.sum(span => max(min(span.to, to).micros() - max(span.from, from).micros(), 0))
}

fn micros_within(day: Span, spans: [Span]) -> Int {
  claim result == shared_micros(day.from, day.to, spans)

  spans.sum(span => max(min(span.to, day.to).micros() - max(span.from, day.from).micros(), 0))
}

proof fn counts_each_moment(
  state: State,
  id: Id,
  meter: Id,
  spans: [Span],
  from: Moment,
  to: Moment,
) {
  require are_in_order(spans)
  require every moment: Moment {
    if from <= moment < to {
      is_among(moment, spans)
        == (facts.is_open(state, id, moment) and not facts.is_metered(state, meter, moment))
    }
  }

  claim shared_micros(from, to, spans) == facts.unmetered_time(state, id, meter, from, to)
  decreases to.micros() - from.micros()

  if from < to {
    spec last = to - 1us
    counts_each_moment(state, id, meter, spans, from, last)
  }
}
