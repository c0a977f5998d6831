// The routes for plots.
import json { Json }
import server/http { Request, Response, SignedIn, Staff }
import server/verbs { Verbs }
import ./cellar
import ./paging
import ./state { database }
import ./vineyard { Area, Id, Plot }

pub fn add_routes(edit router: http.Router<Text>) {
  router.write("PUT /plots/:id", put_plot)
  router.read("GET /plots", list_plots)
}

data PlotBody is Json { variety: Id, hectares: Area, confirm: Bool = false }
data PlotView is Json { id: Text, variety: Text, hectares: Area }

fn view(id: Str, plot: Plot) -> PlotView {
  PlotView { id, variety: plot.variety, hectares: plot.hectares }
}

fn put_plot(owner: Staff<Text>, request: Request, id: Id, body: PlotBody) -> Response {
  plot = Plot { variety: body.variety, hectares: body.hectares }
  database.write(request, owner, (state, _) => {
    cellar.set_plot(edit state, id, plot, is_confirmed: body.confirm)
    http.json_of(200, view(id, plot))
  })
}

fn list_plots(_: SignedIn<Text>, request: Request, wanted: paging.Wanted) -> Response {
  paging.respond(database.read(request, state => {
    state.plots.all().page(wanted.from, wanted.limit, (id, plot) => view(id, plot))
  }))
}
