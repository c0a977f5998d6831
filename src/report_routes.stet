// The routes that report on what has been recorded.
import error
import format
import json { Json }
import server/http { Request, SignedIn }
import server/verbs { Verbs }
import ./allowance
import ./liters { Liters }
import ./offers { Offer }
import ./records { BottleSize }
import ./state { database, State }
import ./vineyard { Id, Vintage }
import ./wine { Lot, Wine }

pub fn add_routes(edit router: http.Router<Text>) {
  router.read("GET /tanks/:id/names", report_names)
  router.read("GET /names/:id/allowance", report_allowance)
  router.read("GET /balance", report_balance)
}

data Bottle is http.Query { bottle_ml: BottleSize = records.usual_bottle }
data NameOptions is Json { tank: Text, liters: Liters, bottle_ml: BottleSize, names: List<Offer> }

fn report_names(_: SignedIn<Text>, request: Request, id: Id, bottle: Bottle) -> NameOptions {
  database.read(request, state => {
    tank = error.found(state.tanks.get(id))
    offered =
      state.names.all().keys().map(name => offers.offer(state, tank, name, bottle.bottle_ml))
    NameOptions {
      tank: id,
      liters: liters.of(tank.wine.volume),
      bottle_ml: bottle.bottle_ml,
      names: offered.sorted_by(offer => offer.rank),
    }
  })
}

data OneVintage is http.Query { vintage: Vintage }

// `allowed` and `left` are null if there's no limit.
data PlotAllowance { plot: Text, allowed: Liters?, bottled: Liters, left: Liters? }
PlotAllowance is Json { writes_null = true }

data Allowances is Json { name: Text, vintage: Vintage, plots: List<PlotAllowance> }

fn report_allowance(_: SignedIn<Text>, request: Request, id: Id, wanted: OneVintage) -> Allowances {
  database.read(request, state => {
    name = error.found(state.names.get(id))
    all_bottled = state.bottled_wine(id)
    in_vintage = name.plots.keys().filter(plot_id => {
      plot = state.plots.get(plot_id) else panic("a plot is never removed")
      plot.has_vintage(wanted.vintage)
    })

    plots = in_vintage.sorted().map(plot => {
      lot = Lot { plot, vintage: wanted.vintage }
      allowed = allowance.for_lot(name, state.plots, lot).map(volume => liters.of(volume))
      bottled = liters.of(all_bottled.amount(lot))
      PlotAllowance { plot, allowed, bottled, left: allowed.map(limit => limit - bottled) }
    })

    Allowances { name: id, vintage: wanted.vintage, plots }
  })
}

// Where the wine has gone. Each is added up by itself, so the report would show a gap.
data Whereabouts { pressed: Wine, in_tanks: Wine, bottled: Wine, lost: Wine }

fn whereabouts(state: State) -> Whereabouts {
  var found = Whereabouts { pressed: Wine(), in_tanks: Wine(), bottled: Wine(), lost: Wine() }
  for row in state.tanks.all() { found.in_tanks.add(row.value().wine) }
  for row in state.records.all() {
    record = row.value()
    if record.voided is not none { continue }
    match record.event {
      :pressing(_) => found.pressed.add(record.wine)
      :bottling(_) => found.bottled.add(record.wine)
      :loss(_) => found.lost.add(record.wine)
      :blend(_) | :declassification(_) => {}
    }
  }

  found
}

data Figures is Json { pressed: Liters, in_tanks: Liters, bottled: Liters, lost: Liters }

fn Whereabouts.figures(self, measure: fn(Wine) -> wine.Volume) -> Figures {
  Figures {
    pressed: liters.of(measure(@pressed)),
    in_tanks: liters.of(measure(@in_tanks)),
    bottled: liters.of(measure(@bottled)),
    lost: liters.of(measure(@lost)),
  }
}

data LotBalance is Json { plot: Text, vintage: Vintage, figures: format.Flat<Figures> }
data Balance is Json { total: Figures, lots: List<LotBalance> }

fn report_balance(_: SignedIn<Text>, request: Request) -> Balance {
  database.read(request, state => {
    found = whereabouts(state)
    lots = found.pressed.parts.keys().sorted_by(lot => (lot.plot[..], lot.vintage)).map(lot => {
      figures = format.Flat(found.figures(wine => wine.amount(lot)))
      LotBalance { plot: lot.plot, vintage: lot.vintage, figures }
    })

    Balance { total: found.figures(wine => wine.volume), lots }
  })
}
