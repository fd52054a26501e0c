// A daily account of the water in each block of a vineyard. NOTES.md has the rules that must hold.
import cores
import settings
import system
import server/config
import server/http
import server/jobs
import server/saved_state
import server/saved_state_disk
import ./access
import ./batches
import ./blocks
import ./devices
import ./reports
import ./reviews
import ./state { database }
import ./surveys
import ./upgrade

fn add_routes(edit router: http.Router<Text>) {
  blocks.add_routes(edit router)
  devices.add_routes(edit router)
  reports.add_routes(edit router)
  reviews.add_routes(edit router)
  router.health("/healthz", () => true)
  router.background(
    () => jobs.when_due(
      database,
      state => state.batches.times(it => it.due),
      (state, _, key) => batches.save_next_step(edit state, key),
    )
  )
  router.background(
    () => jobs.when_due(
      database,
      state => state.surveys.times(it => it.due),
      (state, tx, meter) => surveys.save_next_step(edit state, meter, tx.now),
    )
  )
}

fn main() {
  system.private_file_modes()
  host = settings.host("HOST") else "127.0.0.1"
  port = settings.port("PORT") else 8080
  people = access.People.from_settings()
  http_config = http.Config { max_body: 65_536, logged_params: ["id", "from", "day"] }

  // Check the settings first, since opening the data may upgrade it, and that can't be undone.
  http_config.validate(host)
  with saved_state.Store = saved_state_disk.open(database) {
    upgrade.run()
    cores.each(config.core_count(port), _ => {
      http.serve(
        host,
        port,
        http_config,
        request => access.sign_in(people, request),
        http.coded_errors,
        add_routes,
        store: database.upkeep(),
      )
    })
  }
}
