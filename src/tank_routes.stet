// The routes that add and remove tanks, and show what's in them.
import error
import json { Json }
import server/http { Created, Reply, Request, Response, SignedIn, Staff }
import server/verbs { Verbs }
import ./batch { Batch }
import ./liters { Liters, LotView }
import ./names { Rank }
import ./paging
import ./state { database }
import ./tanks
import ./vineyard { Id }

pub fn add_routes(edit router: http.Router<Text>) {
  router.write("POST /tanks", post_tank)
  router.write("DELETE /tanks/:id", delete_tank)
  router.read("GET /tanks", list_tanks)
  router.read("GET /tanks/:id", show_tank)
}

data NewTank is Json { id: Id }
data TankView is Json { id: Text, liters: Liters, best_rank: Rank, lots: List<LotView> }

fn view(id: Str, tank: Batch) -> TankView {
  TankView {
    id,
    liters: liters.of(tank.wine.volume),
    best_rank: tank.best_rank,
    lots: liters.by_lot(tank.wine),
  }
}

fn post_tank(caller: SignedIn<Text>, request: Request, new: NewTank) -> Response {
  database.write(request, caller, (state, _) => {
    tanks.add_tank(edit state, new.id)
    Created(view(new.id, Batch())).respond()
  })
}

fn delete_tank(owner: Staff<Text>, request: Request, id: Id) -> Response {
  database.write(request, owner, (state, _) => {
    tanks.remove_tank(edit state, id)
    http.empty(204)
  })
}

fn list_tanks(_: SignedIn<Text>, request: Request, wanted: paging.Wanted) -> Response {
  paging.respond(database.read(request, state => {
    state.tanks.all().page(wanted.from, wanted.limit, (id, tank) => view(id, tank))
  }))
}

fn show_tank(_: SignedIn<Text>, request: Request, id: Id) -> TankView {
  database.read(request, state => view(id, error.found(state.tanks.get(id))))
}
