import keys
import tasks
import server/scenarios { wait }
import ./scenes { Party, admin, appoint, need, open_tour, with_server, with_token }

with scenarios, Keys, keys.KeyChecks = scenes.test_keys()

test "a new token ends the last one, and a revoked party is shut out" {
  with_server(() => {
    engineer = open_tour()
    manager = engineer.invite("manager", "mo")
    expect manager.get("/parties").text_at("parties.1.role") == "manager"

    token = engineer.post("/parties/{manager.id}/token", "").text_at("token")
    expect manager.get("/parties").status() == 401
    expect with_token("mo", token).get("{manager.tour}/parties").status() == 200

    expect engineer.delete("/parties/{manager.id}/token").status() == 204
    expect with_token("mo", token).get("{manager.tour}/parties").status() == 401
    expect engineer.get("/parties").json_at("parties.1.has_token") == "false"
  })
}

test "the admin can let an engineer back into a tour that has none" {
  with_server(() => {
    engineer = open_tour()
    expect engineer.delete("/parties/{engineer.id}/token").status() == 204

    token = admin().post("{engineer.tour}/engineers", `{"name":"bo"}`).text_at("token")
    expect with_token("bo", token).get("{engineer.tour}/parties").int_at("parties.size") == 2
    expect admin().post("/tours/99/engineers", `{"name":"bo"}`).status() == 404
  })
}

test "a tour has room for 25 firms" {
  with_server(() => {
    engineer = open_tour()
    for number in 0..25 { _ = engineer.invite("firm", "firm {number}") }
    refusal = engineer.post("/parties", `{"name":"one more","role":"firm"}`)
    expect refusal.text_at("code") == "too_many_parties"
  })
}

// Returns 200 if the party's token works, and otherwise 401.
fn Party.status(self) -> Int { @get("/list").status() }

fn Party.who_has_tokens(self) -> List<Text> {
  listed = @get("/parties")
  List
    .filled_by(listed.int_at("parties.size"), at => "parties.{at}")
    .filter(party => listed.json_at("{party}.has_token") == "true")
    .map(party => listed.text_at("{party}.name"))
}

test "an engineer can't make another or take their token, and can replace their own" {
  with_server(() => {
    ann = open_tour()
    bo = appoint(ann.tour, "bo")
    expect ann.post("/parties", `{"name":"spare","role":"engineer"}`).status() == 403
    expect ann.get("/parties").int_at("parties.size") == 2
    expect ann.post("/parties/{bo.id}/token", "").status() == 403 and bo.status() == 200
    expect ann.post("/parties/99/token", "").status() == 404

    hall = ann.invite("venue", "Hall")
    renewed = ann.reissue(ann)
    expect [ann, renewed, hall].map(party => party.status()) == [401, 200, 200]

    bo.shut_out(ann)
    expect renewed.status() == 401 and hall.status() == 401
    expect bo.post("/parties/{ann.id}/token", "").status() == 403
  })
}

test "shutting an engineer out ends their tokens, apart from those that a successor replaced" {
  with_server(() => {
    ann = open_tour()
    bo = appoint(ann.tour, "bo")
    (manager, north) = (ann.invite("manager", "mo"), ann.invite("firm", "North"))
    hall = bo.reissue(ann.invite("venue", "Hall"))
    south = bo.invite("firm", "South")
    bo.shut_out(ann)

    expect [ann, manager, north].all(party => party.status() == 401)
    expect [bo, south, hall].all(party => party.status() == 200)
    expect bo.who_has_tokens() == ["bo", "Hall", "South"]
  })
}

// Returns Ann, Bo and the firm that Ann added. The one show lacks both of its microphones.
fn handover() -> (Party, Party, Party) {
  ann = open_tour()
  north = ann.invite("firm", "North")
  _ = ann.send_list([need("Lead", 1, ["SM58"]), need("Snare", 1, ["SM57"])])
  _ = ann.book(ann.invite("venue", "Hall"), "2035-04-01")
  _ = north.quote([("SM58", 1000, 500), ("SM57", 1000, 500)])
  (ann, appoint(ann.tour, "bo"), north)
}

test "a firm whose token ends with its issuer's keeps its lines, and answers with a new token" {
  with_server(() => {
    (ann, bo, north) = handover()
    order = ann.order(3000).int_at("orders.0.id")
    lines = north.line_ids(order)
    _ = north.answer(lines[0], 1)
    bo.shut_out(ann)

    expect north.answer(lines[1], 1).status() == 401
    expect bo.get("/gaps").json_at("shows.0.gaps")
      == `[{"label":"Snare","kind":"microphone","missing":1,"not_yet_ordered":0}]`
    expect bo.get("/orders/{order}").json_at("lines.1.is_canceled") == "false"

    expect bo.reissue(north).answer(lines[1], 1).status() == 204
    expect bo.missing() == [""]
  })
}

test "a firm that has lost its token can still be shut out, which cancels its open lines" {
  with_server(() => {
    (ann, bo, north) = handover()
    order = ann.order(3000).int_at("orders.0.id")
    bo.shut_out(ann)
    expect bo.get("/orders/{order}").int_at("total_cents") == 3000

    bo.shut_out(north)
    expect bo.get("/orders/{order}").int_at("total_cents") == 0
  })
}

test "a firm whose token ends with its issuer's isn't planned with until it has another" {
  with_server(() => {
    (ann, bo, north) = handover()
    bo.shut_out(ann)
    expect bo.planned().is_empty() and bo.get("/plan").int_at("unrentable.size") == 2

    _ = bo.reissue(north)
    expect bo.get("/plan").int_at("cheapest.total_cents") == 3000
  })
}

// A request signs in before its body is read.
test "a request that's held open with an ended token fails, even once the party has another" {
  with_server(() => {
    (ann, bo, north) = handover()
    line = north.line_ids(ann.order_plan())[0]
    slow = Party { ..copy north, client: north.client.with_slow_body(2s) }
    (reply, _) = tasks.all(
      () => slow.answer(line, 1),
      () => {
        wait(1s)
        bo.shut_out(ann)
        bo.reissue(north)
      },
    )

    expect reply.status() == 401 and reply.body == north.get("/list").body
    expect bo.missing() == ["1 Lead, 1 Snare"]
  })
}
