// Brings what an earlier build saved up to date, before any request is served. A new store goes
// through this too, and has nothing to change.
import server/rules
import ./reopening
import ./state { database }

const latest_version = 2

pub fn run() {
  if database.state().data_version >= latest_version { return }

  database.change(rules.no_caller(), (state, tx) => {
    // Version 1 had no surveys.
    starts = reopening.first_reports(state, state.devices.all().keys())
    reopening.survey_again(edit state, starts, tx.now)
    state.data_version = latest_version
  })
}
