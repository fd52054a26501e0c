// Where a moisture probe and the model disagree. A probe never changes the account.
import json { Json }
import ./account { Entry }
import ./calendar
import ./flow
import ./irrigation { Irrigation }
import ./period { Period, max_days }
import ./state { State }
import ./units { Day, Id, Moisture, Percent, Tenths }

// The most that a report may compare, counting each of the vineyard's probes on each of its days.
const max_probe_days = 750_000

// How many days a report of disagreements may cover.
pub fn most_days(state: State) -> Int {
  probes = state.devices.all().values().count(device => device is :probe(_))
  if probes * max_days <= max_probe_days { max_days } else { max_probe_days / probes }
}

// A probe's last reading of a day, beside the model's figures for that day.
pub data Comparison { probe_percent: Moisture, opening_percent: Tenths, closing_percent: Tenths }
pub Comparison is Json

// The model has no time of day, so the probe may be anywhere between its opening and its closing.
fn Comparison.disagrees(self, tolerance: Percent) -> Bool {
  margin = Tenths.units(tolerance * 10)
  @probe_percent < min(@opening_percent, @closing_percent) - margin
    or @probe_percent > max(@opening_percent, @closing_percent) + margin
}

pub data Disagreement { probe: Id, block: Id, day: Day, comparison: Comparison }
pub Disagreement is Json

// Returns those of all of these blocks' probes. A block whose soil has no size has no model to
// compare.
pub fn disagreements(state: State, blocks: [Id], period: Period, today: Day) -> List<Disagreement> {
  claim flow.reads_each_meter_once()

  probed = blocks.filter(block => not probes_of(state, block).is_empty())
  irrigation = Irrigation.of(state, probed, period.last)
  var found = List<Disagreement>()
  for block in probed {
    model = account.of_block(state, block, irrigation, period, today) else continue
    probes = probes_of(state, block)
    for entry in model.entries {
      if not entry.is_complete { continue }
      for probe in probes {
        if compare(state, probe, entry) is some(comparison)
            and comparison.disagrees(entry.soil.probe_tolerance) {
          found.push(Disagreement { probe, block, day: entry.day, comparison })
        }
      }
    }
  }

  found
}

fn probes_of(state: State, block: Id) -> List<Id> {
  devices = state.devices.all_with_key(it => it.of_block, block).to_list()
  devices.filter(((_, device)) => device is :probe(_)).map(((id, _)) => id)
}

fn compare(state: State, probe: Id, entry: Entry) -> Comparison? {
  (start, end) = (calendar.start_of(entry.day), calendar.end_of(entry.day))
  last =
    state.moistures.all().from((probe, start)).before((probe, end)).reversed().limit(1).values()
  Comparison {
    probe_percent: try last.first(),
    opening_percent: entry.percent_full(entry.balance.opening_liters),
    closing_percent: entry.percent_full(entry.balance.closing_liters),
  }
}
