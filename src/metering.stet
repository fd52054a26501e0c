// The days on which a block was watered while its meter said nothing. No water is guessed for them,
// so they aren't judged.
import time
import ./calendar
import ./division { Opening, Span }
import ./flow
import ./state { State }
import ./units { Day, Id }

// How long a valve may be open in one day, in all, at times that its meter doesn't report.
const allowance = 10m

// So many days' events are held at once.
const days_at_once = 7

// Each block's list counts back from the last day.
pub type Unmetered { last: Day, days: Map<Id, List<Bool>> = Map() }

pub fn Unmetered.has(self, block: Id, day: Day) -> Bool {
  @days.get(block)?.get(time.days_between(day, @last)) else false
}

pub fn Unmetered.of(state: State, meters: [Id], first: Day, last: Day) -> Unmetered {
  var found = Unmetered { last }
  for meter in meters { found.add_meter(state, meter, first) }
  found
}

fn Unmetered.add_meter(edit self, state: State, meter: Id, first: Day) {
  var from: time.Date = first
  while from <= @last {
    to = min(calendar.shifted(from, days_at_once - 1), @last)
    for lapse in lapses(state, meter, from, to) { @add(lapse) }
    from = calendar.shifted(to, 1)
  }
}

fn Unmetered.add(edit self, lapse: Lapse) {
  days_back = time.days_between(lapse.day, @last)
  edit days = @days.get_or_insert(lapse.block, [])
  days.grow_to(days_back + 1, false)
  days[days_back] = true
}

// A day on which one of a block's valves was unmetered for too long.
data Lapse { day: Day, block: Id }

// Works out one meter's from the events.
fn lapses(state: State, meter: Id, first: Day, last: Day) -> List<Lapse> {
  (from, to) = (calendar.start_of(first), calendar.end_of(last))
  silent = silences(state, meter, from, to)
  if silent.is_empty() { return [] }

  days = first.through(last)
  spans = days.map(day => Span { from: calendar.start_of(day), to: calendar.end_of(day) })
  var found = List<Lapse>()
  for (id, device) in state.devices.all_with_key(it => it.valve_of_meter, meter).to_list() {
    :valve(valve) = device else panic("only valves are in that index")
    unmetered = overlaps(flow.valve_openings(state, id, valve, from, to), silent)
    for i, day in days {
      if time_within(spans[i], unmetered) > allowance {
        found.push(Lapse { day, block: valve.block })
      }
    }
  }

  found
}

// When none of the meter's volumes ran, between two times.
fn silences(state: State, meter: Id, from: Moment, to: Moment) -> List<Span> {
  var found = List<Span>(), reached = from
  if state.volume_before(meter, from) is some((_, earlier)) { reached = max(from, earlier.to) }
  rows = state.volumes.all().under(meter).from((meter, from)).before((meter, to)).to_list()
  for (_, volume) in rows {
    if reached < volume.from { found.push(Span { from: reached, to: volume.from }) }
    reached = volume.to
  }

  if reached < to { found.push(Span { from: reached, to }) }
  found
}

// The times that are in both lists, each of which is in order.
fn overlaps(openings: [Opening], silent: [Span]) -> List<Span> {
  var found = List<Span>(), i = 0, j = 0
  while i < openings.size and j < silent.size {
    (from, to) = (max(openings[i].from, silent[j].from), min(openings[i].to, silent[j].to))
    if from < to { found.push(Span { from, to }) }
    if openings[i].to <= silent[j].to { i += 1 } else { j += 1 }
  }

  found
}

fn time_within(whole: Span, spans: [Span]) -> Duration {
  spans.sum(span => max(min(span.to, whole.to) - max(span.from, whole.from), 0s))
}
