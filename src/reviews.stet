// The routes with which the agronomist reviews disagreements between probes and the model.
import error
import format
import json { Json }
import server/http { Request, Response }
import server/verbs { Verbs }
import ./access { Agronomist, Person }
import ./blocks { put_status }
import ./calendar
import ./flow
import ./period { Period, Wanted }
import ./probes { Comparison, Disagreement }
import ./route_limits { long_reply_cpu, most_memory }
import ./state { Review, State, Verdict, database }
import ./units { Day, Id, Note }

pub fn add_routes(edit router: http.Router<Text>) {
  // A report of the most probe days can take 200 MB as JSON.
  router.with(
    http.Options { slow: :cut, memory: most_memory, cpu: long_reply_cpu },
    group => group.read("GET /disagreements", list_disagreements),
  )
  router.read("GET /probes/:id/reviews", list_reviews)
  router.with(
    http.Options { memory: most_memory },
    group => group.write("PUT /probes/:id/reviews/:day", put_review),
  )
}

data ReviewView is Json {
  day: Day,
  comparison: Comparison,
  verdict: Verdict,
  note: Note,
  by: Text,
  at: Moment,
}

fn review_view(day: Day, review: Review) -> ReviewView {
  Review { comparison, verdict, note, by, at } = review
  ReviewView { day, comparison, verdict, note, by, at }
}

data DisagreementView { disagreement: format.Flat<Disagreement>, review: ReviewView? }
DisagreementView is Json { writes_null = true }

// A review is of the figures that were reviewed. If they've changed, it's needed again.
fn with_review(state: State, found: Disagreement) -> DisagreementView {
  var view = DisagreementView { disagreement: format.Flat(found), review: none }
  if state.reviews.get((found.probe, found.day)) is some(review)
      and review.comparison == found.comparison {
    view.review = review_view(found.day, review)
  }

  view
}

data DisagreementReport is Json {
  from: Day,
  to: Day,
  unreviewed: Int,
  disagreements: List<DisagreementView>,
}

// The JSON can be long, so it's written inside the read, which may run past the limit on CPU time.
fn list_disagreements(_: Person, request: Request, wanted: Wanted) -> Response {
  claim flow.reads_each_meter_once()

  today = calendar.today()
  database.read(request, state => {
    period = wanted.period(today, probes.most_days(state))
    found = probes.disagreements(state, state.blocks.all().keys(), period, today)
    disagreements = found.map(disagreement => with_review(state, disagreement))
    unreviewed = disagreements.count(view => view.review is none)
    report = DisagreementReport { from: period.first, to: period.last, unreviewed, disagreements }
    http.json_of(200, report)
  })
}

fn block_of_probe(state: State, id: Id) -> Id {
  :probe(probe) = error.found(state.devices.get(id)) else fail error.not_found()
  probe.block
}

data ReviewList is Json { from: Day, to: Day, reviews: List<ReviewView> }

// This includes the reviews of disagreements that have since gone away.
fn list_reviews(_: Person, request: Request, id: Id, wanted: Wanted) -> ReviewList {
  Period { first, last } = wanted.period(calendar.today())
  database.read(request, state => {
    _ = block_of_probe(state, id)
    rows = state.reviews.all().from((id, first)).through((id, last))
    ReviewList {
      from: first,
      to: last,
      reviews: rows.map(row => review_view(row.key().1, row.value())),
    }
  })
}

data ReviewForm is Json { verdict: Verdict, note: Note = "" }

fn put_review(by: Agronomist, request: Request, id: Id, day: Day, form: ReviewForm) -> Response {
  today = calendar.today()

  // The account is worked out before the change, so that devices don't wait for it. If an event
  // changes the figures in between, this review is of the old ones, and doesn't count.
  found = database.read(request, state => {
    block = block_of_probe(state, id)
    period = Period { first: day, last: day }
    all = if day < today { probes.disagreements(state, [block], period, today) } else { [] }
    copy (all.first_where(disagreement => disagreement.probe == id) else fail error.conflict(
      "the probe has no disagreement on that day",
      code: "no_disagreement",
    ))
  })

  database.write(request, by.caller, (state, tx) => {
    review = Review {
      comparison: found.comparison,
      verdict: form.verdict,
      note: form.note,
      by: tx.user_id,
      at: tx.now,
    }

    status = put_status(state.reviews.has((id, day)))
    state.reviews.put((id, day), review)
    http.json_of(status, review_view(day, review))
  })
}
