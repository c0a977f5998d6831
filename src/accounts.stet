// The routes for the winery's people. Nobody signs up: the owner comes from the server's settings,
// and adds the cellar hands.
import json { Json }
import server/account
import server/http { Anyone, Created, NoLimit, Reply, Request, Response, SignedIn, Staff }
import server/members
import server/verbs { Verbs }
import ./state { database, owner_role }

pub fn add_routes(edit router: http.Router<Text>) {
  router.write("POST /logout", log_out)
  router.read("GET /hands", list_hands)
  router.write("DELETE /hands/:id", remove_hand)

  // These hash a password, so they get a longer time limit.
  router.with(members.slow, group => {
    group.write("POST /login", log_in)
    group.write("POST /password", change_password)
    group.write("POST /hands", add_hand)
  })
}

// server/members limits the guesses itself.
fn log_in(_: Anyone<NoLimit>, request: Request) -> Response {
  members.log_in_by_name(request, database)
}

fn log_out(caller: SignedIn<Text>, request: Request) -> Response {
  members.log_out(request, caller, database)
}

data Passwords is Json { password: account.Password, new_password: account.Password }

// This ends all of the caller's sessions, and responds with a new one.
fn change_password(caller: SignedIn<Text>, request: Request, body: Passwords) -> Response {
  members.new_password(request, caller, body.password, body.new_password, database, (_, member) => {
    member.to_response()
  })
}

data NewHand is Json { name: Text, password: Text }
data HandView is Json { id: Text, name: Text }
data Hands is Json { items: List<HandView> }

fn add_hand(owner: Staff<Text>, request: Request, new: NewHand) -> Response {
  password = members.hash_password(new.password, database)
  database.write(request, owner, (_, tx) => {
    hand = members.add_account(edit tx, new.name, password, database)
    Created(HandView { id: hand.id, name: hand.name }).respond()
  })
}

fn list_hands(_: Staff<Text>) -> Hands {
  hands = database.members().list().items.filter(member => member.role < owner_role)
  Hands { items: hands.map(hand => HandView { id: hand.id, name: hand.name }) }
}

fn remove_hand(owner: Staff<Text>, request: Request, id: Str) -> Response {
  database.write(request, owner, (_, tx) => {
    members.remove_account(edit tx, id, members.as_staff(owner), database)
    http.empty(204)
  })
}
