// The tests that find each route by themselves.
import server/access_test { Customer }
import server/request_search
import server/scenarios { anonymous }
import ./scene {
  add_tank, blend, bottle, declassify, harvest, hire, log_in, lose, press, remove_tank, set_name,
  set_plot, void_harvest, void_record, with_server,
}
import ./terms { Rule, Terms, VintageLimit, at_least }

with scenarios

// The limits are small, so that a few requests can reach them.
fn small_terms(plot: Str, rank: Int) -> Terms {
  Terms {
    rank,
    plots: [plot],
    liters_per_hectare: 6,
    vintage_limits: [
      VintageLimit { vintage: 2024, liters_per_hectare: 3 },
      VintageLimit { vintage: 2025, liters_per_hectare: 4 },
    ],
    blend: [
      at_least(85, "sangiovese"),
      Rule { varieties: ["merlot", "cabernet"], max_percent: 10 },
    ],
  }
}

// Sends each route a request that works, for the tests below to copy and vary.
fn set_up(name: Str) -> Customer {
  (owner, hand, spare) = (log_in("owner"), hire(name), log_in(name))
  expect set_plot(owner, name, first_vintage: 2024, last_vintage: 2026).status() == 200
  expect set_name(owner, name, small_terms(name, rank: 1), confirm: true).status() == 200
  expect set_name(owner, "{name}-2", small_terms(name, rank: 2), confirm: true).status() == 200
  for tank in ["{name}", "{name}-2"] { expect add_tank(hand, tank).status() == 201 }

  grapes = harvest(hand, name, 2026, 30).text_at("id")
  expect press(hand, name, "12", [(grapes, 10), (grapes, 10)]).status() == 201
  expect blend(hand, name, "{name}-2", 2).status() == 201
  expect lose(hand, name, 1).status() == 201
  expect declassify(owner, "{name}-2", "{name}-2").status() == 201
  expect bottle(hand, name, name, 2).status() == 201
  expect void_record(owner, lose(hand, name, 2).text_at("id")).status() == 200
  expect void_harvest(owner, harvest(hand, name, 2026, 300).text_at("id")).status() == 200

  // This leaves a record whose tank is gone, and an empty tank to remove.
  for tank in ["{name}-3", "{name}-4"] { expect add_tank(hand, tank).status() == 201 }
  expect press(hand, "{name}-3", "1", [(grapes, 1)]).status() == 201
  expect lose(hand, "{name}-3", 1).status() == 201
  expect remove_tank(owner, "{name}-3").status() == 204

  Customer {
    people: [owner, hand],
    refused: [
      (hand, "PUT /plots/:id /names/:id"),
      (hand, "GET POST DELETE /hands/* /declassifications"),
      (hand, "DELETE /tanks/:id"),
      (hand, "POST /harvests/:id/void /records/:id/void"),
    ],
    leavers: [(spare, spare.new_request("POST", "/logout", ""))],
  }
}

test "each route refuses those who may not use it" {
  set_time_limit(5m)
  access_test.run(with_server, set_up, [:shared("/*")])
}

test "no sequence of requests breaks a rule" (seed: request_search.Seed) {
  set_time_limit(120s)
  request_search.run(with_server, seed, set_up)
}

test "a stranger can't see or record anything" {
  with_server(() => {
    _ = set_up("gino")
    for path in ["/plots", "/names", "/harvests", "/tanks", "/records", "/balance", "/hands"] {
      expect anonymous().get(path).status() == 401
    }

    for path in ["/tanks/gino", "/tanks/gino/names", "/names/gino/allowance?vintage=2026"] {
      expect anonymous().get(path).status() == 401
    }

    for path in ["/harvests", "/tanks", "/pressings", "/blends", "/losses", "/bottlings"] {
      expect anonymous().post(path, `{}`).status() == 401
    }
  })
}
