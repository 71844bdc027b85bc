import keys
import server/scenarios
import ./scenes { admin, open_tour, with_server, with_token }

with scenarios, Keys, keys.KeyChecks = scenes.test_keys()

test "a new token ends the last one, and a revoked party is shut out" {
  with_server(() => {
    engineer = open_tour()
    manager = engineer.invite("manager", "mo")
    expect manager.get("/parties").text_at("parties.1.role") == "manager"

    token = engineer.post("/parties/{manager.id}/token", "").text_at("token")
    expect manager.get("/parties").status() == 401
    expect with_token("mo", token).get("{manager.tour}/parties").status() == 200

    expect engineer.delete("/parties/{manager.id}/token").status() == 204
    expect with_token("mo", token).get("{manager.tour}/parties").status() == 401
    expect engineer.get("/parties").json_at("parties.1.has_token") == "false"
  })
}

test "the admin can let an engineer back into a tour that has none" {
  with_server(() => {
    engineer = open_tour()
    expect engineer.delete("/parties/{engineer.id}/token").status() == 204

    token = admin().post("{engineer.tour}/engineers", `{"name":"bo"}`).text_at("token")
    expect with_token("bo", token).get("{engineer.tour}/parties").int_at("parties.size") == 2
    expect admin().post("/tours/99/engineers", `{"name":"bo"}`).status() == 404
  })
}

test "a tour has room for 25 firms" {
  with_server(() => {
    engineer = open_tour()
    for number in 0..25 { _ = engineer.invite("firm", "firm {number}") }
    refusal = engineer.post("/parties", `{"name":"one more","role":"firm"}`)
    expect refusal.text_at("code") == "too_many_parties"
  })
}
