// The routes with which the agronomist reviews disagreements between probes and the model.
import json { Json }
import server/http { Request }
import server/verbs { Verbs }
import ./access { Person }
import ./calendar
import ./period { Wanted }
import ./probes { Disagreement }
import ./state { database }
import ./units { Day }

pub fn add_routes(edit router: http.Router<Text>) {
  router.read("GET /disagreements", list_disagreements)
}

data DisagreementReport is Json { from: Day, to: Day, disagreements: List<Disagreement> }

fn list_disagreements(_: Person, request: Request, wanted: Wanted) -> DisagreementReport {
  today = calendar.today()
  period = wanted.period(today)
  database.read(request, state => {
    found = state.blocks.all().keys().flat_map(id => probes.disagreements(state, id, period, today))
    DisagreementReport { from: period.first, to: period.last, disagreements: found }
  })
}
