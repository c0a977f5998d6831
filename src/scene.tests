// Helpers for the tests that run the real server on a simulated network, disk and clock.
import json
import server/scenarios { Reply, TestClient, anonymous, as_user }
import ./main
import ./terms { Terms, brunello, rosso, toscana }

pub fn with_server(scene: fn()) {
  scenarios.run(main.main, settings: ["OWNER_NAME=owner", "OWNER_PASSWORD=owner password"], scene)
}

pub fn login_of(name: Str) -> Text {
  json.object().put("name", name).put("password", "{name} password").finish()
}

pub fn log_in(name: Str) -> TestClient {
  as_user(name).with_login(anonymous().post("/login", login_of(name)))
}

// Adds a cellar hand, and logs them in.
pub fn hire(name: Str) -> TestClient { hire_by(log_in("owner"), name) }

// This saves a login. The shorter a scene is, the more orders of its tasks a simulation tries.
pub fn hire_by(owner: TestClient, name: Str) -> TestClient {
  expect owner.post("/hands", login_of(name)).status() == 201
  log_in(name)
}

// Returns a hand, gino, and the owner of the winery that the route tests start from. It has:
// - a hectare each of alta and colle, which grow sangiovese, and of bassa, which grows merlot
// - the names brunello, rosso and toscana, as terms.tests gives them
// - the empty tanks t1, t2 and t3
pub fn new_winery() -> (TestClient, TestClient) {
  owner = log_in("owner")
  hand = hire_by(owner, "gino")
  for (plot, variety) in [("alta", "sangiovese"), ("colle", "sangiovese"), ("bassa", "merlot")] {
    expect set_plot(owner, plot, variety, "1").status() == 200
  }

  for (name, terms) in [("brunello", brunello), ("rosso", rosso), ("toscana", toscana)] {
    expect set_name(owner, name, terms).status() == 200
  }

  for tank in ["t1", "t2", "t3"] { expect add_tank(hand, tank).status() == 201 }
  (hand, owner)
}

// Adds `confirm` to a body if it's true, and otherwise leaves it out.
fn with_confirm(body: Str, confirm: Bool) -> Text {
  if confirm { `{"confirm":true,` + body[1..] } else { body }
}

pub fn set_plot(
  client: TestClient,
  id: Str,
  variety: Str = "sangiovese",
  hectares: Str = "1",
  first_vintage: Int? = none,
  last_vintage: Int? = none,
  confirm: Bool = false,
) -> Reply {
  var fields = "\"variety\":\"{variety}\",\"hectares\":{hectares}"
  if first_vintage is some(year) { fields.add(",\"first_vintage\":{year}") }
  if last_vintage is some(year) { fields.add(",\"last_vintage\":{year}") }
  client.put("/plots/{id}", with_confirm("\{{fields}}", confirm))
}

pub fn set_name(client: TestClient, id: Str, terms: Terms, confirm: Bool = false) -> Reply {
  client.put("/names/{id}", with_confirm(terms.body(), confirm))
}

pub fn harvest(client: TestClient, plot: Str, vintage: Int, kilograms: Int) -> Reply {
  body = json.object().put("plot", plot).put("vintage", vintage).put("kilograms", kilograms)
  client.post("/harvests", body.finish())
}

// Records a harvest, and returns all of it for `press`.
pub fn crop(
  client: TestClient,
  plot: Str,
  vintage: Int,
  kilograms: Int = 10_000,
) -> List<(Text, Int)> {
  [(harvest(client, plot, vintage, kilograms).text_at("id"), kilograms)]
}

pub fn void_harvest(client: TestClient, id: Str, reason: Str = "typo") -> Reply {
  client.post("/harvests/{id}/void", json.object().put("reason", reason).finish())
}

pub fn add_tank(client: TestClient, id: Str) -> Reply {
  client.post("/tanks", json.object().put("id", id).finish())
}

pub fn remove_tank(client: TestClient, id: Str) -> Reply { client.delete("/tanks/{id}") }

// Each of `grapes` is a harvest's id and the kilograms to press from it.
pub fn press(
  client: TestClient,
  tank: Str,
  liters: Str,
  grapes: [(Text, Int)],
  confirm: Bool = false,
) -> Reply {
  listed = grapes.map(((id, weight)) => "\{\"harvest\":\"{id}\",\"kilograms\":{weight}}").join(",")
  body = "\{\"tank\":\"{tank}\",\"liters\":{liters},\"grapes\":[{listed}]}"
  client.post("/pressings", with_confirm(body, confirm))
}

// Presses this much wine from all of a new crop, and returns the record's id.
pub fn fill(
  client: TestClient,
  tank: Str,
  plot: Str,
  liters: Int,
  vintage: Int = 2026,
  confirm: Bool = false,
) -> ignorable Text {
  pressed = press(client, tank, "{liters}", crop(client, plot, vintage), confirm)
  expect pressed.status() == 201
  pressed.text_at("id")
}

pub fn blend(
  client: TestClient,
  tank: Str,
  into: Str,
  liters: Int,
  confirm: Bool = false,
) -> Reply {
  body = json.object().put("tank", tank).put("into", into).put("liters", liters)
  client.post("/blends", with_confirm(body.finish(), confirm))
}

pub fn lose(client: TestClient, tank: Str, liters: Int, reason: Str = "lees") -> Reply {
  body = json.object().put("tank", tank).put("liters", liters).put("reason", reason)
  client.post("/losses", body.finish())
}

pub fn declassify(client: TestClient, tank: Str, name: Str) -> Reply {
  client.post("/declassifications", json.object().put("tank", tank).put("name", name).finish())
}

pub fn bottle(client: TestClient, tank: Str, name: Str, bottles: Int) -> Reply {
  body = json.object().put("tank", tank).put("name", name).put("bottles", bottles)
  client.post("/bottlings", body.finish())
}

// Returns how many bottles of a name a tank is offered.
pub fn offered(client: TestClient, tank: Str, name: Str) -> Int {
  report = client.get("/tanks/{tank}/names")
  for i in 0..report.int_at("names.size") {
    if report.text_at("names.{i}.name") == name { return report.int_at("names.{i}.bottles") }
  }

  panic("the report lists every name")
}

pub fn cellar_book(client: TestClient) -> List<Text> {
  ["/harvests", "/records", "/tanks"].map(path => Text(client.get(path).body))
}

// Returns a refusal's status and code, as in "409 taken".
pub fn refusal(reply: Reply) -> Text {
  if reply.status() < 400 { "accepted" } else { "{reply.status()} {reply.text_at("error")}" }
}

// Records some work in `new_winery`, of which one blend joins t1 to t2. Returns the ids.
pub fn six_records(hand: TestClient) -> (Text, Text, Text, Text, Text, Text) {
  (
    fill(hand, "t1", "alta", 5_000),
    fill(hand, "t2", "bassa", 1_000),
    lose(hand, "t2", 10).text_at("id"),
    blend(hand, "t1", "t2", 3_000, confirm: true).text_at("id"),
    bottle(hand, "t2", "toscana", 400).text_at("id"),
    fill(hand, "t3", "bassa", 500),
  )
}

pub fn ids_in(page: Reply) -> List<Text> {
  List.filled_by(page.int_at("items.size"), i => page.text_at("items.{i}.id"))
}

pub fn followers(client: TestClient, id: Str) -> List<Text> {
  shown = client.get("/records/{id}")
  List.filled_by(shown.int_at("followers.size"), i => shown.text_at("followers.{i}"))
}

pub fn is_final(client: TestClient, id: Str) -> Bool {
  client.get("/records/{id}").json_at("final") == "true"
}

pub fn void_record(client: TestClient, id: Str, reason: Str = "typo") -> Reply {
  client.post("/records/{id}/void", json.object().put("reason", reason).finish())
}

// Returns a tank's rank and lots, as in "rank 1: 300.000000 of bassa".
pub fn contents(client: TestClient, tank: Str) -> Text {
  shown = client.get("/tanks/{tank}")
  lots = List.filled_by(shown.int_at("lots.size"), i => {
    "{shown.json_at("lots.{i}.liters")} of {shown.text_at("lots.{i}.plot")}"
  })

  "rank {shown.int_at("best_rank")}: {if lots.is_empty() { "empty" } else { lots.join(", ") }}"
}
