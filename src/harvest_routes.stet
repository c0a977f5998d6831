// The routes for harvests.
import json { Json }
import server/http { Created, Reply, Request, Response, SignedIn, Staff }
import server/verbs { Verbs }
import ./harvests
import ./paging
import ./stamps
import ./state { database }
import ./vineyard { Harvest, Id, Kilograms, Vintage }
import ./voids { NewVoid, Void }

pub fn add_routes(edit router: http.Router<Text>) {
  router.write("POST /harvests", post_harvest)
  router.write("POST /harvests/:id/void", post_void)
  router.read("GET /harvests", list_harvests)
}

data NewHarvest is Json { plot: Id, vintage: Vintage, kilograms: Kilograms }

data HarvestView is Json {
  id: Text,
  plot: Text,
  vintage: Vintage,
  kilograms: Kilograms,
  unpressed_kilograms: Int,
  recorded_at: Moment,
  recorded_by: Text,
  voided: Void?,
}

fn view(id: Str, harvest: Harvest) -> HarvestView {
  Harvest { plot, vintage, kilograms, unpressed_kilograms, recorded_at, recorded_by, voided } =
    harvest
  HarvestView {
    id,
    plot,
    vintage,
    kilograms,
    unpressed_kilograms,
    recorded_at,
    recorded_by,
    voided,
  }
}

fn post_harvest(caller: SignedIn<Text>, request: Request, new: NewHarvest) -> Response {
  database.write(request, caller, (state, tx) => {
    stamp = stamps.stamp(edit tx)
    harvest = harvests.add_harvest(edit state, stamp, new.plot, new.vintage, new.kilograms)
    Created(view(stamp.id, harvest)).respond()
  })
}

fn post_void(owner: Staff<Text>, request: Request, id: Id, new: NewVoid) -> Response {
  database.write(request, owner, (state, tx) => {
    void = stamps.void_mark(tx, new.reason)
    http.json_of(200, view(id, harvests.void_harvest(edit state, id, void)))
  })
}

fn list_harvests(_: SignedIn<Text>, request: Request, wanted: paging.Wanted) -> Response {
  paging.respond(database.read(request, state => {
    newest_first = state.harvests.all().reversed()
    newest_first.page(wanted.from, wanted.limit, (id, harvest) => view(id, harvest))
  }))
}
