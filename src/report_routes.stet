// The routes that report on what has been recorded.
import error
import json { Json }
import server/http { Request, SignedIn }
import server/verbs { Verbs }
import ./liters { Liters }
import ./names { Rank }
import ./qualifying { Obstacle }
import ./state { database }
import ./vineyard { Id }

pub fn add_routes(edit router: http.Router<Text>) {
  router.read("GET /tanks/:id/names", report_names)
}

data NameOption is Json { name: Text, rank: Rank, qualifies: Bool, obstacles: List<Obstacle> }
data NameOptions is Json { tank: Text, liters: Liters, names: List<NameOption> }

fn report_names(_: SignedIn<Text>, request: Request, id: Id) -> NameOptions {
  database.read(request, state => {
    tank = error.found(state.tanks.get(id))
    var options = List<NameOption>()
    for row in state.names.all() {
      name = row.value()
      obstacles = qualifying.obstacles(name, state.plots, tank)
      options.push(NameOption {
        name: row.key(),
        rank: name.rank,
        qualifies: obstacles.is_empty(),
        obstacles,
      })
    }

    options.sort_by(option => option.rank)
    NameOptions { tank: id, liters: liters.of(tank.wine.volume), names: options }
  })
}
