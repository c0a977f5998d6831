// The tests that find each route by themselves.
import json
import server/access_test { Customer }
import server/request_search
import server/scenarios
import ./scene {
  add_tank, blend, bottle, declassify, harvest, hire, log_in, lose, press, set_plot, with_server,
}

with scenarios

// Sends each route a request that works, for the tests below to copy and vary.
fn set_up(name: Str) -> Customer {
  (owner, hand, spare) = (log_in("owner"), hire(name), log_in(name))
  expect set_plot(owner, name, "sangiovese", "1").status() == 200
  terms = json.object().put("rank", 1).put("plots", [name]).put("liters_per_hectare", 6).finish()
  expect owner.put("/names/{name}", terms).status() == 200
  grapes = harvest(hand, name, 2026, 30).text_at("id")
  expect add_tank(hand, name).status() == 201
  expect press(hand, name, "12", [(grapes, 10), (grapes, 10)]).status() == 201
  expect add_tank(hand, "{name}-2").status() == 201
  expect blend(hand, name, "{name}-2", 2).status() == 201
  expect lose(hand, name, 1).status() == 201
  humbler = json.object().put("rank", 2).put("plots", [name]).put("liters_per_hectare", 9).finish()
  expect owner.put("/names/{name}-2", humbler).status() == 200
  expect declassify(owner, "{name}-2", "{name}-2").status() == 201
  expect bottle(hand, name, name, 2).status() == 201
  Customer {
    people: [owner, hand],
    refused: [
      (hand, "PUT /plots/:id /names/:id"),
      (hand, "GET POST DELETE /hands/* /declassifications"),
    ],
    leavers: [(spare, spare.new_request("POST", "/logout", ""))],
  }
}

test "each route refuses those who may not use it" {
  set_time_limit(5m)
  access_test.run(with_server, set_up, [:shared("/*")])
}

test "no sequence of requests breaks a rule" (seed: request_search.Seed) {
  request_search.run(with_server, seed, set_up)
}
