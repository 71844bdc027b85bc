import keys
import server/scenarios
import ./scenes { open_tour, with_server }

with scenarios, Keys, keys.KeyChecks = scenes.test_keys()

test "a firm replaces its own price list, which the crew sees and its rivals don't" {
  with_server(() => {
    engineer = open_tour()
    (north, south) = (engineer.invite("firm", "North"), engineer.invite("firm", "South"))
    expect north.quote([("SM58", 1500, 400), ("D112", 1500, 600)]).status() == 204
    _ = south.quote([("SM58", 500, 900)])
    _ = north.quote([("SM58", 1200, 400)])

    expect north.get("/rates").json_at("rates")
      == `[{"firm_id":2,"model":"SM58","handling_cents":1200,"day_cents":400}]`
    expect engineer.get("/rates").int_at("rates.size") == 2

    expect north.quote([("SM58", 1, 1), ("sm58", 2, 2)]).text_at("code") == "repeated_model"
    expect north.quote([("SM58", -1, 1)]).status() == 400
    expect engineer.quote([("SM58", 1, 1)]).status() == 403
  })
}
