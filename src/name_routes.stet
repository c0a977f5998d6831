// The routes for protected names.
import error
import json { Json }
import server/http { Request, Response, SignedIn, Staff }
import server/verbs { Verbs }
import ./name_changes
import ./names { BlendRule, LitersPerHectare, Name, Rank, Share }
import ./paging
import ./state { database }
import ./vineyard { Id, Vintage }

pub fn add_routes(edit router: http.Router<Text>) {
  router.write("PUT /names/:id", put_name)
  router.read("GET /names", list_names)
}

data VintageLimit is Json { vintage: Vintage, liters_per_hectare: LitersPerHectare }

data NameBody is Json {
  rank: Rank,
  plots: List<Id>,
  liters_per_hectare: LitersPerHectare??,  // It has to be sent, so that a slip can't lift a limit.
  vintage_limits: List<VintageLimit> = [],
  blend: List<BlendRule> = [],
  min_vintage_percent: Share = 0,
  confirm: Bool = false,
}

fn NameBody.to_name(self) -> Name {
  liters_per_hectare =
    error.check_field("liters_per_hectare", @liters_per_hectare, "is needed, or null for no limit")
  vintage_limits = Map.of(@vintage_limits, limit => (limit.vintage, limit.liters_per_hectare))
  if vintage_limits.size != @vintage_limits.size {
    fail error.with_field(error.bad_request("lists a vintage twice"), "vintage_limits")
  }

  Name {
    rank: @rank,
    plots: Set.of(@plots.map(id => Text(id))),
    liters_per_hectare,
    vintage_limits,
    blend: @blend,
    min_vintage_percent: @min_vintage_percent,
  }
}

data NameView {
  id: Text,
  rank: Rank,
  plots: List<Text>,
  liters_per_hectare: LitersPerHectare?,
  vintage_limits: List<VintageLimit>,
  blend: List<BlendRule>,
  min_vintage_percent: Share,
}

NameView is Json { writes_null = true }

fn view(id: Str, name: Name) -> NameView {
  NameView {
    id,
    rank: name.rank,
    plots: name.plots.keys(),
    liters_per_hectare: name.liters_per_hectare,
    vintage_limits: name.vintage_limits.map((vintage, liters_per_hectare) => VintageLimit {
      vintage,
      liters_per_hectare,
    }),
    blend: name.blend,
    min_vintage_percent: name.min_vintage_percent,
  }
}

fn put_name(owner: Staff<Text>, request: Request, id: Id, body: NameBody) -> Response {
  name = body.to_name()
  database.write(request, owner, (state, _) => {
    name_changes.set_name(edit state, id, name, is_confirmed: body.confirm)
    http.json_of(200, view(id, name))
  })
}

fn list_names(_: SignedIn<Text>, request: Request, wanted: paging.Wanted) -> Response {
  paging.respond(database.read(request, state => {
    state.names.all().page(wanted.from, wanted.limit, (id, name) => view(id, name))
  }))
}
