// The route for a release, with its transactions and its idempotency key. It takes the steps of a
// `change_after` route by hand, since that would be serializable. Postgres tracks what a long
// transaction reads by whole tables, so other tours could make it start again at every try.
part of releases

pub fn add_routes(edit router: http.Router<Bearer>) {
  router.with(whole_tour_write, group => group.writes(route, release))
}

type Call = http.Call<SignedIn<Bearer>>
data Inputs { choice: Choice }

const route = http.plan<http.Writes, Bearer, SignedIn<Bearer>>(
  "POST /tours/:tour/releases",
  Member.checks,
  http.taken_by<Inputs>,
  http.taken_by<InTour>,
)

fn release(call: Call) -> http.Response {
  // What's given back is what the engineer agreed to.
  claim before give_back(_, _, draft) {
    last draft_release returned drafted and identical(draft, drafted)
  }

  member = db.snapshot(tx => admit(call, edit tx))
  (key, inputs) = (repeats.key_sent(call), call.inputs<Inputs>())
  draft = draft_release(member, call.request, inputs.choice) catch refusal {
    // A repeat finds that its surplus has gone.
    if key is none { fail refusal }
    return db.read_committed(tx => first_reply(edit tx, key) else fail refusal)
  }

  db.read_committed(tx => {
    // At this level, being admitted waits for any other release on the tour.
    engineer = admit(call, edit tx)
    if first_reply(edit tx, key) is some(reply) { return reply }

    body = json.encode(give_back(engineer, edit tx, draft))
    tx.remember(body)
    http.json(200, body)
  })
}

fn admit(call: Call, edit tx: Tx) -> Member {
  Member.admit(call.verified(), call.inputs<InTour>(), edit tx)
}

// Takes the request's idempotency key, unless it's a repeat.
fn first_reply(edit tx: Tx, key: repeats.Key?) -> http.Response? {
  match tx.claim_key(key) {
    :first | :lapsed => none
    :same(kept) => http.json(200, kept.text()).as_repeat()
    :different(refusal) => fail refusal
    :running => fail repeats.still_running()
    :unsettled => fail repeats.unsettled()
  }
}
