// The days on which a block was watered while its meter said nothing. No water is guessed for them,
// so they aren't judged. A job surveys each meter's days in order and saves what it finds, so a
// read goes through the events of only the days that it hasn't reached.
import time
import ./calendar
import ./division { Opening, Span }
import ./flow
import ./state { State, Survey }
import ./units { Day, Id }

// How long a valve may be open in one day, in all, at times that its meter doesn't report.
const allowance = 10m

// So many days' events are held at once. Other writers wait while the job goes through them.
const days_at_once = 7

// Each block's list counts back from the last day.
pub type Unmetered { last: Day, days: Map<Id, List<Bool>> = Map() }

pub fn Unmetered.has(self, block: Id, day: Day) -> Bool {
  @days.get(block)?.get(time.days_between(day, @last)) else false
}

pub fn Unmetered.of(state: State, meters: [Id], first: Day, last: Day) -> Unmetered {
  var found = Unmetered { last }
  for meter in meters { found.add_meter(state, meter, first) }
  found
}

fn Unmetered.add_meter(edit self, state: State, meter: Id, first: Day) {
  survey = state.surveys.get(meter) else return
  saved = state.lapses.all().under(meter).before((meter, survey.next_day)).to_list()
  for ((_, day), blocks) in saved {
    if day <= @last { @add(day, blocks) }
  }

  var from: time.Date = max(first, survey.next_day)
  while from <= @last {
    to = stretch_end(from, @last)
    for (day, blocks) in lapses(state, meter, from, to) { @add(day, blocks) }
    from = calendar.shifted(to, 1)
  }
}

fn Unmetered.add(edit self, day: Day, blocks: [Id]) {
  days_back = time.days_between(day, @last)
  for block in blocks {
    edit days = @days.get_or_insert(block, [])
    days.grow_to(days_back + 1, false)
    days[days_back] = true
  }
}

fn stretch_end(first: Day, last: Day) -> Day {
  min(calendar.shifted(first, days_at_once - 1), last)
}

// Saves the lapses of the next few days that are over, and says when to go on.
pub fn advance(edit state: State, meter: Id, now: Moment) {
  var next_day = (state.surveys.get(meter) else panic("a survey that's due is there")).next_day
  today = calendar.day_of(now)
  if next_day < today {
    last = stretch_end(next_day, calendar.shifted(today, -1))
    for (day, blocks) in lapses(state, meter, next_day, last) {
      if blocks.is_empty() {
        state.lapses.remove((meter, day))
      } else {
        state.lapses.put((meter, day), blocks)
      }
    }

    next_day = calendar.shifted(last, 1)
  }

  state.surveys.put(meter, Survey { next_day, due: max(calendar.end_of(next_day), now + 1ms) })
}

// Returns each of these days, with the blocks that this meter left unmetered on it.
fn lapses(state: State, meter: Id, first: Day, last: Day) -> List<(Day, List<Id>)> {
  (from, to) = (calendar.start_of(first), calendar.end_of(last))
  var found: List<(Day, List<Id>)> = first.through(last).map(day => (day, []))
  silent = silences(state, meter, from, to)
  if silent.is_empty() { return found }

  spans = found.map(((day, _)) => Span { from: calendar.start_of(day), to: calendar.end_of(day) })
  for (id, device) in state.devices.all_with_key(it => it.valve_of_meter, meter).to_list() {
    :valve(valve) = device else panic("only valves are in that index")
    unmetered = overlaps(flow.valve_openings(state, id, valve, from, to), silent)
    for i, span in spans {
      if time_within(span, unmetered) > allowance { found[i].1.push(valve.block) }
    }
  }

  found
}

// When none of the meter's volumes ran, between two times.
fn silences(state: State, meter: Id, from: Moment, to: Moment) -> List<Span> {
  var found = List<Span>(), reached = from
  if state.volume_before(meter, from) is some((_, earlier)) { reached = max(from, earlier.to) }
  rows = state.volumes.all().under(meter).from((meter, from)).before((meter, to)).to_list()
  for (_, volume) in rows {
    if reached < volume.from { found.push(Span { from: reached, to: volume.from }) }
    reached = volume.to
  }

  if reached < to { found.push(Span { from: reached, to }) }
  found
}

// The times that are in both lists, each of which is in order.
fn overlaps(openings: [Opening], silent: [Span]) -> List<Span> {
  var found = List<Span>(), i = 0, j = 0
  while i < openings.size and j < silent.size {
    (from, to) = (max(openings[i].from, silent[j].from), min(openings[i].to, silent[j].to))
    if from < to { found.push(Span { from, to }) }
    if openings[i].to <= silent[j].to { i += 1 } else { j += 1 }
  }

  found
}

fn time_within(whole: Span, spans: [Span]) -> Duration {
  spans.sum(span => max(min(span.to, whole.to) - max(span.from, whole.from), 0s))
}
