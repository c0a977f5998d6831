import server/saved_state
import server/scenarios { TestClient, anonymous }
import ./main
import ./scene { hire, login_of, set_plot, with_server }

with scenarios

test "a hand can't set plots or add hands, and is shut out once removed" {
  with_server(() => {
    (owner, hand) = (scene.log_in("owner"), hire("gino"))
    expect set_plot(hand, "alta", "merlot", "1").status() == 403
    expect hand.post("/hands", login_of("pia")).status() == 403
    expect hand.get("/plots").status() == 200

    hands = owner.get("/hands")
    expect hands.int_at("items.size") == 1 and hands.text_at("items.0.name") == "gino"
    expect owner.delete("/hands/{hands.text_at("items.0.id")}").status() == 204
    expect hand.get("/plots").status() == 401
    expect anonymous().post("/login", login_of("gino")).status() == 401
  })
}

test "the owner can't remove their own account" {
  with_server(() => {
    id = anonymous().post("/login", login_of("owner")).text_at("id")
    expect scene.log_in("owner").delete("/hands/{id}").status() == 403
  })
}

test "a hand replaces the password that the owner chose" {
  with_server(() => {
    hand = hire("gino")
    passwords = `{"password":"gino password","new_password":"only gino knows"}`
    renewed = anonymous().with_login(hand.post("/password", passwords))
    expect anonymous().post("/login", login_of("gino")).status() == 401
    expect hand.get("/plots").status() == 401

    expect renewed.post("/logout", "").status() == 204
    expect renewed.get("/plots").status() == 401
  })
}

fn restart_as(name: Str) {
  scenarios.start(["OWNER_NAME={name}", "OWNER_PASSWORD={name} password"])
}

test "a new owner shuts the old one out, and no later start undoes that" {
  with_server(() => {
    (hand, first) = scene.new_winery()
    scene.fill(first, "t1", "alta", 7_000, vintage: 2025)

    // An empty setting is the same as none.
    for i, name in ["second", "", "gino", "owner"] {
      restart_as(name)
      expect first.get("/tanks").status() == 401
      expect anonymous().post("/login", login_of("owner")).status() == 401
      expect set_plot(scene.log_in("second"), "new-{i}", "merlot", "1").status() == 200
      expect set_plot(hand, "other", "merlot", "1").status() == 403
      expect hand.get("/records").text_at("items.0.recorded_by") == "owner"
    }
  })
}

type Person = owner | second | third | gino

type Step =
  | start_as(Person)
  | start_in_capitals(Person)
  | start_with_short_password(Person)
  | start_unset
  | hire_or_remove(Person)

type Steps = List<Step> where it.size <= 8

// Who should have access, and the sessions to try it with.
data People {
  owner: Person,
  hands: Set<Person>,
  used_names: Set<Person> = Set.of([Person.owner]),
  sessions: Map<Person, TestClient>,
  ended_sessions: List<TestClient> = [],
}

fn People.name_owner(edit self, named: Person) {
  is_new = not @used_names.has(named) and not @hands.has(named)
  @used_names.add(named)
  if not is_new { return }

  @ended_sessions.push(@sessions[@owner])
  @owner = named
  @sessions[named] = scene.log_in(named.name)
}

fn People.take_step(edit self, step: Step) {
  if step is not :hire_or_remove(_) { scenarios.power_loss() }
  match step {
    :start_as(person) => {
      restart_as(person.name)
      @name_owner(person)
    }
    :start_in_capitals(person) => {
      scenarios.start([
        "OWNER_NAME={person.name.upper_ascii()}",
        "OWNER_PASSWORD={person.name} password",
      ])
      @name_owner(person)
    }
    :start_with_short_password(person) => {
      scenarios.start(["OWNER_NAME={person.name}", "OWNER_PASSWORD=x"])
      if @hands.has(person) { @used_names.add(person) }
    }
    :start_unset => restart_as("")
    :hire_or_remove(person) => {
      owner = copy @sessions[@owner]
      if @hands.has(person) {
        id = anonymous().post("/login", login_of(person.name)).text_at("id")
        expect owner.delete("/hands/{id}").status() == 204
        _ = @hands.swap_remove(person)
        @ended_sessions.push(@sessions[person])
      } else if person != @owner {
        expect owner.post("/hands", login_of(person.name)).status() == 201
        @hands.add(person)
        @sessions[person] = scene.log_in(person.name)
      }
    }
  }
}

fn People.check_access(self) {
  expect @sessions[@owner].get("/hands").int_at("items.size") == @hands.size
  for hand in @hands { expect @sessions[hand].get("/hands").status() == 403 }
  for session in @ended_sessions { expect session.get("/tanks").status() == 401 }
  for person in Person.all {
    status = anonymous().post("/login", login_of(person.name)).status()
    expect status == if person == @owner or @hands.has(person) { 200 } else { 401 }
  }
}

fn run(steps: [Step]) {
  with_server(() => {
    sessions = Map.of_pairs([(Person.owner, scene.log_in("owner")), (Person.gino, hire("gino"))])
    var people = People { owner: :owner, hands: Set.of([Person.gino]), sessions }
    for step in steps {
      people.take_step(step)
      people.check_access()
    }
  })
}

test "after any starts, the one owner is the last working one who was named" (steps: Steps) {
  set_time_limit(5m)
  run(steps)
}

test "a replaced owner's name can go to a hand, but never to an owner again" {
  run([
    :start_as(:second),
    :start_in_capitals(:owner),
    :hire_or_remove(:owner),
    :start_as(:owner),
    :hire_or_remove(:owner),
    :start_as(:owner),
  ])
}

test "a name that gave no owner at one start can give one later" {
  run([:start_with_short_password(:second), :start_as(:second)])
}

test "a removed hand's name gives a new owner" { run([:hire_or_remove(:gino), :start_as(:gino)]) }

test "removing a hand doesn't make a start with the same settings replace the owner" {
  run([:start_as(:gino), :hire_or_remove(:gino), :start_as(:gino)])
}

test "whatever fails while an owner is replaced, just one of the two is left" {
  set_time_limit(5m)
  with_server(() => {
    simulate(() => {
      restart_as("second")
      restart_as("")
    })

    statuses = ["owner", "second"].map(name => anonymous().post("/login", login_of(name)).status())
    expect statuses.sorted() == [200, 401]
  })
}

// Adds an owner and keeps the others, as earlier releases did.
fn earlier_release(_program: Str) -> u8 {
  {
    with saved_state.Store = database.open() {
      members.add_admin_from_env("OWNER_NAME", "OWNER_PASSWORD", database, role: owner_role)
    }
  } catch _ {
    return 1
  }

  0
}

test "of the owners that an earlier release left, only the one who's named stays" {
  (kept, other) = each(("owner", "second"), ("second", "owner"))
  scenarios.run(main.main, autostart: false, other_programs: earlier_release, () => {
    restart_as("owner")
    scenarios.kill()
    settings = "OWNER_NAME=second OWNER_PASSWORD='second password'"
    expect scenarios.run_command(settings, program: "earlier").exit_code == 0

    restart_as("")
    (staying, leaving) = (scene.log_in(kept), scene.log_in(other))
    for owner in [staying, leaving] { expect owner.get("/hands").status() == 200 }

    scenarios.start(["OWNER_NAME={each("", " ")}{kept.upper_ascii()}", "OWNER_PASSWORD="])
    expect staying.get("/hands").status() == 200 and leaving.get("/tanks").status() == 401
    expect anonymous().post("/login", login_of(other)).status() == 401
  })
}
