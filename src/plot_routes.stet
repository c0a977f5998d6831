// The routes for plots.
import json { Json }
import server/http { Request, Response, SignedIn, Staff }
import server/verbs { Verbs }
import ./paging
import ./plot_changes
import ./state { database }
import ./vineyard { are_in_order, Area, Id, Plot, Vintage }

pub fn add_routes(edit router: http.Router<Text>) {
  router.write("PUT /plots/:id", put_plot)
  router.read("GET /plots", list_plots)
}

data PlotBody is Json {
  variety: Id,
  hectares: Area,
  first_vintage: Vintage?,
  last_vintage: Vintage?,
  confirm: Bool = false,
} where are_in_order(first_vintage, last_vintage), "first_vintage can't be after last_vintage"

data PlotView is Json {
  id: Text,
  variety: Text,
  hectares: Area,
  first_vintage: Vintage?,
  last_vintage: Vintage?,
}

fn view(id: Str, plot: Plot) -> PlotView {
  Plot { variety, hectares, first_vintage, last_vintage } = plot
  PlotView { id, variety, hectares, first_vintage, last_vintage }
}

fn put_plot(owner: Staff<Text>, request: Request, id: Id, body: PlotBody) -> Response {
  PlotBody { variety, hectares, first_vintage, last_vintage, confirm } = body
  plot = Plot { variety, hectares, first_vintage, last_vintage }
  database.write(request, owner, (state, _) => {
    plot_changes.set_plot(edit state, id, plot, is_confirmed: confirm)
    http.json_of(200, view(id, plot))
  })
}

fn list_plots(_: SignedIn<Text>, request: Request, wanted: paging.Wanted) -> Response {
  paging.respond(database.read(request, state => {
    state.plots.all().page(wanted.from, wanted.limit, (id, plot) => view(id, plot))
  }))
}
