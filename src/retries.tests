// Writes that are sent again with their Idempotency-Key.
import tasks
import server/scenarios { Reply, TestClient, anonymous }
import ./scene {
  blend, bottle, cellar_book, contents, declassify, fill, harvest, hire, log_in, login_of, lose,
  new_winery, press, refusal, with_server,
}

with scenarios

fn with_key(client: TestClient, key: Str) -> TestClient {
  client.with_header("idempotency-key", key)
}

test "whatever fails, an acknowledged blend is kept and a retry doesn't repeat it" {
  with_server(() => {
    (hand, _) = new_winery()
    fill(hand, "t1", "alta", 100)
    clients = ["one", "two"].map(key => with_key(hand, key))
    replies = simulate(() => tasks.map_index(2, i => blend(clients[i], "t1", "t2", 10)))

    saved = hand.get("/records")
    for reply in replies {
      if reply.end is :status(201) { expect saved.contains(reply.text_at("id")) }
    }

    for client in clients { expect blend(client, "t1", "t2", 10).status() == 201 }
    expect hand.get("/tanks/t1").json_at("liters") == "80.000000"
    expect hand.get("/tanks/t2").json_at("liters") == "20.000000"
  })
}

test "a Friday's bottling that's retried on Monday is recorded once" {
  with_server(() => {
    (hand, _) = new_winery()
    fill(hand, "t1", "alta", 7_000)
    client = with_key(hand, "friday")
    first = bottle(client, "t1", "brunello", 3_600)

    scenarios.wait(3 * 24h)
    retried = bottle(client, "t1", "brunello", 3_600)
    expect hand.get("/tanks/t1/names").int_at("names.0.bottles") == 3_600
    expect retried.status() == 201 and retried.body == first.body
  })
}

type Work = harvesting | pressing | blending | losing | declassifying | bottling

test "whatever fails, any work that's sent twice at once and then retried is recorded once" {
  set_time_limit(5m)
  work = each(Work.all)
  with_server(() => {
    (hand, owner) = new_winery()
    fill(hand, "t1", "alta", 100)
    grapes = [(harvest(owner, "alta", 2026, 100).text_at("id"), 10)]
    client = with_key(owner, "once")
    replies = simulate(() => tasks.map_index(2, _ => send(client, work, grapes)))

    retried = send(client, work, grapes)
    expect retried.status() == 201
    for reply in replies {
      if reply.end is :status(201) { expect reply.body == retried.body }
    }

    (listed, earlier) = if work is :harvesting { ("/harvests", 2) } else { ("/records", 1) }
    saved = owner.get(listed)
    expect saved.int_at("items.size") == earlier + 1 and saved.json_at("items.0") == retried.body
  })
}

// Three of the longest delays make about 30 years.
type Days = Int where 0 <= it <= 3_650
type Interlude = days_pass(Days) | power_cut | new_build
type Interludes = List<Interlude> where it.size <= 3

test "whatever comes between any work and its retry, the retry adds nothing" (
  work: Work,
  interludes: Interludes,
) {
  set_time_limit(5m)
  with_server(() => {
    (hand, owner) = new_winery()
    fill(hand, "t1", "alta", 100)
    grapes = [(harvest(owner, "alta", 2026, 100).text_at("id"), 10)]
    first = send(with_key(owner, "once"), work, grapes)
    expect first.status() == 201
    book = cellar_book(owner)

    for i, interlude in interludes {
      match interlude {
        :days_pass(days) => {
          scenarios.move_clock(days * 24h)
          scenarios.wait(1h, jumps: 5)  // so that the server sweeps out what has expired
        }
        :power_cut => {
          scenarios.power_loss()
          scenarios.start([])
        }
        :new_build => scenarios.start_build(i + 1, [])
      }
    }

    returned = log_in("owner")
    retried = send(with_key(returned, "once"), work, grapes)
    expect cellar_book(returned) == book
    expect retried.status() == 201 and retried.body == first.body
  })
}

fn send(client: TestClient, work: Work, grapes: [(Text, Int)]) -> Reply {
  match work {
    :harvesting => harvest(client, "alta", 2026, 10)
    :pressing => press(client, "t1", "7", grapes)
    :blending => blend(client, "t1", "t2", 10)
    :losing => lose(client, "t1", 1)
    :declassifying => declassify(client, "t1", "toscana")
    :bottling => bottle(client, "t1", "brunello", 4)
  }
}

test "a key is for one request from one account, and a hand who's added again has a new account" {
  with_server(() => {
    (hand, owner) = new_winery()
    fill(hand, "t1", "alta", 100)
    expect lose(with_key(hand, "k"), "t1", 10).status() == 201
    expect refusal(lose(with_key(hand, "k"), "t1", 11)) == "409 key_reused"
    expect lose(with_key(owner, "k"), "t1", 10).status() == 201

    expect owner.delete("/hands/{owner.get("/hands").text_at("items.0.id")}").status() == 204
    expect lose(with_key(hire("gino"), "k"), "t1", 10).status() == 201
    expect contents(owner, "t1") == "rank 1: 70.000000 of alta"
  })
}

test "adding a hand or changing a password is done once, though its retry gets another reply" {
  with_server(() => {
    (hand, owner) = new_winery()
    expect with_key(owner, "k").post("/hands", login_of("pia")).status() == 201
    expect refusal(with_key(owner, "k").post("/hands", login_of("pia"))) == "409 already_done"
    expect owner.get("/hands").int_at("items.size") == 2

    passwords = `{"password":"gino password","new_password":"only gino knows"}`
    expect with_key(hand, "k").post("/password", passwords).status() == 200
    expect with_key(hand, "k").post("/password", passwords).status() == 401
    expect anonymous().post("/login", `{"name":"gino","password":"only gino knows"}`).status()
      == 200
  })
}
