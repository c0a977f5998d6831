import tasks
import server/scenarios { TestClient, anonymous }
import ./scene {
  bottle, crop, fill, harvest, log_in, new_winery, offered, press, refusal, set_name, set_plot,
  void_harvest, with_server,
}
import ./terms { Terms, brunello }

with scenarios

test "the owner enters a plot" {
  with_server(() => {
    expect set_plot(log_in("owner"), "alta", "sangiovese", "1.25").body
      == `{"id":"alta","variety":"sangiovese","hectares":1.2500}`
    expect set_plot(anonymous(), "alta", "sangiovese", "9").status() == 401
  })
}

test "a plot needs some land, and has one spelling" {
  with_server(() => {
    owner = log_in("owner")
    for hectares in ["0", "-1", "0.00001", "100001"] {
      expect set_plot(owner, "alta", "merlot", hectares).text_at("field") == "hectares"
    }

    expect set_plot(owner, "alta", "Merlot", "1").text_at("field") == "variety"
    expect set_plot(owner, "Alta", "merlot", "1").status() == 404
  })
}

test "plots are listed a page at a time" {
  with_server(() => {
    owner = log_in("owner")
    for id in ["c", "a", "b"] { expect set_plot(owner, id, "merlot", "1").status() == 200 }

    first = owner.get("/plots?limit=2")
    expect first.int_at("items.size") == 2 and first.text_at("items.0.id") == "a"
    expect owner.get("/plots?from={first.text_at("next")}").body
      == `{"items":[{"id":"c","variety":"merlot","hectares":1.0000}],"next":null}`
  })
}

test "a harvested plot isn't resized or replanted under its wine, unless that's confirmed" {
  with_server(() => {
    (hand, owner) = new_winery()
    fill(hand, "t1", "alta", 7_000, vintage: 2025)
    expect set_plot(owner, "alta", "sangiovese", "1").status() == 200

    for (variety, hectares) in [("sangiovese", "1.5"), ("merlot", "1")] {
      refused = set_plot(owner, "alta", variety, hectares)
      expect offered(hand, "t1", "brunello") == 7_200
      expect refusal(refused) == "409 plot_harvested"
      expect refused.text_at("message")
        == "Enter a replanted or resized plot as a new one, or confirm that you're correcting a typo."
    }

    declined = `{"variety":"sangiovese","hectares":1.1,"confirm":false}`
    expect refusal(owner.put("/plots/alta", declined)) == "409 plot_harvested"
    expect set_plot(owner, "alta", "sangiovese", "1.1", confirm: true).status() == 200
    expect offered(hand, "t1", "brunello") == 7_920
    expect bottle(hand, "t1", "brunello", 7_920).status() == 201
    for confirm in [false, true] {
      expect refusal(set_plot(owner, "alta", "sangiovese", "1", confirm: confirm))
        == "409 already_bottled"
    }
  })
}

test "a plot changes freely until its own first harvest, pressed or not" {
  with_server(() => {
    (hand, owner) = new_winery()
    _ = crop(hand, "alta", 2025)
    expect set_plot(owner, "bassa", "cabernet", "2").status() == 200

    _ = crop(hand, "bassa", 2025)
    expect set_plot(owner, "bassa", "cabernet", "2.0000").status() == 200
    expect refusal(set_plot(owner, "bassa", "cabernet", "1.9999")) == "409 plot_harvested"
    expect set_plot(hand, "bassa", "cabernet", "1.9999", confirm: true).status() == 403
  })
}

fn plots_of_brunello(client: TestClient, vintage: Int) -> List<Text> {
  report = client.get("/names/brunello/allowance?vintage={vintage}")
  List.filled_by(report.int_at("plots.size"), i => report.text_at("plots.{i}.plot"))
}

test "replanted land has one allowance in each vintage" {
  with_server(() => {
    (hand, owner) = new_winery()
    fill(hand, "t1", "alta", 5_400, vintage: 2025)
    expect bottle(hand, "t1", "brunello", 7_200).status() == 201

    for confirm in [false, true] {
      expect refusal(set_plot(owner, "alta", last_vintage: 2024, confirm: confirm))
        == "409 outside_vintages"
    }

    expect refusal(set_plot(owner, "alta", last_vintage: 2025)) == "409 plot_harvested"
    expect set_plot(owner, "alta", last_vintage: 2025, confirm: true).status() == 200
    expect set_plot(owner, "alta-2", hectares: "1.5", first_vintage: 2026).status() == 200
    with_larger = Terms { ..brunello, plots: ["alta", "colle", "alta-2"] }
    expect set_name(owner, "brunello", with_larger).status() == 200
    expect press(hand, "t2", "9000", crop(hand, "alta-2", 2026)).status() == 201

    for is_restarted in [false, true] {
      if is_restarted {
        scenarios.kill()
        scenarios.start([])
      }

      for (plot, vintage) in [("alta", 2026), ("alta-2", 2025), ("alta-2", 1926)] {
        expect refusal(harvest(hand, plot, vintage, 10_000)) == "409 outside_vintages"
      }

      expect offered(hand, "t2", "brunello") == 10_800
      expect plots_of_brunello(hand, 2026) == ["alta-2", "colle"]
      expect plots_of_brunello(hand, 2025) == ["alta", "colle"]
      expect refusal(set_plot(owner, "alta")) == "409 plot_harvested"
    }
  })
}

test "a plot's vintages are in order, cover its standing harvests, and are shown only when set" {
  with_server(() => {
    (hand, owner) = new_winery()
    expect set_plot(owner, "colle", first_vintage: 2027, last_vintage: 2026).status() == 400

    id = harvest(hand, "colle", 1926, 10_000).text_at("id")
    expect refusal(set_plot(owner, "colle", first_vintage: 2000)) == "409 outside_vintages"
    expect void_harvest(owner, id).status() == 200
    expect set_plot(owner, "colle", first_vintage: 2000).status() == 200
    expect harvest(hand, "colle", 2000, 10_000).status() == 201
    expect set_plot(owner, "est", first_vintage: 2026, last_vintage: 2026).status() == 200

    expect hand.get("/plots").json_at("items")
      == `[{"id":"alta","variety":"sangiovese","hectares":1.0000},`
        + `{"id":"bassa","variety":"merlot","hectares":1.0000},`
        + `{"id":"colle","variety":"sangiovese","hectares":1.0000,"first_vintage":2000},`
        + `{"id":"est","variety":"sangiovese","hectares":1.0000,`
        + `"first_vintage":2026,"last_vintage":2026}]`
  })
}

test "being outside the vintages is a plot's first conflict, and a harvest's last refusal" {
  with_server(() => {
    (hand, owner) = new_winery()
    fill(hand, "t1", "alta", 5_400, vintage: 2025)
    _ = bottle(hand, "t1", "brunello", 7_200)
    smaller = set_plot(owner, "alta", hectares: "0.5", last_vintage: 2024)
    expect refusal(smaller) == "409 outside_vintages"

    expect set_plot(owner, "colle", last_vintage: 2025).status() == 200
    expect refusal(harvest(hand, "colle", 2028, 1)) == "422 future_vintage"
  })
}

test "when a plot is ended just as it's harvested, only one of the two happens" {
  with_server(() => {
    (hand, owner) = new_winery()
    outcomes = simulate(only: [], () => tasks.map_index(2, i => {
      if i == 0 {
        refusal(set_plot(owner, "alta", last_vintage: 2025, confirm: true))
      } else {
        refusal(harvest(hand, "alta", 2026, 100))
      }
    }))

    expect outcomes.sorted() == ["409 outside_vintages", "accepted"]
  })
}

test "a plot's first vintage may be far in the future, and null lifts it" {
  with_server(() => {
    (hand, owner) = new_winery()
    expect set_plot(owner, "colle", first_vintage: 9000).status() == 200
    expect refusal(harvest(hand, "colle", 2026, 10_000)) == "409 outside_vintages"
    expect plots_of_brunello(hand, 2026) == ["alta"]

    lifted = owner.put("/plots/colle", `{"variety":"sangiovese","hectares":1,"first_vintage":null}`)
    expect lifted.status() == 200
    expect lifted.body == `{"id":"colle","variety":"sangiovese","hectares":1.0000}`
    expect harvest(hand, "colle", 2026, 10_000).status() == 201
  })
}

test "a plot can't shrink below what's been bottled from it" {
  with_server(() => {
    (hand, owner) = new_winery()
    fill(hand, "t1", "alta", 2_700)
    _ = bottle(hand, "t1", "brunello", 3_600)
    expect set_plot(owner, "alta", "sangiovese", "0.4999").text_at("error") == "already_bottled"
    expect set_plot(owner, "alta", "sangiovese", "0.5", confirm: true).status() == 200
  })
}
