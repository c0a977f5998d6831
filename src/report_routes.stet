// The routes that report on what has been recorded.
import error
import json { Json }
import server/http { Request, SignedIn }
import server/verbs { Verbs }
import ./cellar { Offer }
import ./liters { Liters }
import ./records { BottleSize }
import ./state { database }
import ./vineyard { Id }

pub fn add_routes(edit router: http.Router<Text>) {
  router.read("GET /tanks/:id/names", report_names)
}

data Bottle is http.Query { bottle_ml: BottleSize = records.usual_bottle }
data NameOptions is Json { tank: Text, liters: Liters, bottle_ml: BottleSize, names: List<Offer> }

fn report_names(_: SignedIn<Text>, request: Request, id: Id, bottle: Bottle) -> NameOptions {
  database.read(request, state => {
    tank = error.found(state.tanks.get(id))
    offers = state.names.all().keys().map(name => cellar.offer(state, tank, name, bottle.bottle_ml))
    NameOptions {
      tank: id,
      liters: liters.of(tank.wine.volume),
      bottle_ml: bottle.bottle_ml,
      names: offers.sorted_by(offer => offer.rank),
    }
  })
}
