// The routes that record what's done in the cellar. Each write responds with its record.
import error
import format
import json { Json }
import server/http { Created, Reply, Request, Response, SignedIn, Staff }
import server/verbs { Verbs }
import ./cellar
import ./history
import ./liters { Amount, Liters, LotView }
import ./mixing
import ./paging
import ./records { BottleCount, BottleSize, Bottling, Event, Grapes, Record }
import ./stamps { Stamp }
import ./state { database }
import ./vineyard { Id }
import ./voiding
import ./voids { NewVoid, Reason, Void }

pub fn add_routes(edit router: http.Router<Text>) {
  // These count bottles up to five times under every name, which for a tank of 10,000 lots can take
  // more than the second that a change usually gets.
  router.with(http.Options { cpu: 15s }, group => {
    group.write("POST /pressings", post_pressing)
    group.write("POST /blends", post_blend)
  })

  router.write("POST /losses", post_loss)
  router.write("POST /declassifications", post_declassification)
  router.write("POST /bottlings", post_bottling)
  router.write("POST /records/:id/void", post_void)
  router.read("GET /records", list_records)
  router.read("GET /records/:id", show_record)
}

data RecordView is Json {
  id: Text,
  event: format.Flat<Event>,
  tank: Text,
  liters: Liters,
  lots: List<LotView>,
  recorded_at: Moment,
  recorded_by: Text,
  voided: Void?,
}

fn view(id: Str, record: Record) -> RecordView {
  RecordView {
    id,
    event: format.Flat(record.event),
    tank: record.tank,
    liters: liters.of(record.wine.volume),
    lots: liters.by_lot(record.wine),
    recorded_at: record.at,
    recorded_by: record.by,
    voided: record.voided,
  }
}

fn created(stamp: Stamp, record: Record) -> Response { Created(view(stamp.id, record)).respond() }

data Filter is http.Query { tank: Text? }

fn list_records(
  _: SignedIn<Text>,
  request: Request,
  filter: Filter,
  wanted: paging.Wanted,
) -> Response {
  paging.respond(database.read(request, state => {
    // A removed tank is still known by its records.
    if filter.tank is some(tank)
        and not (state.tanks.has(tank) or history.mentions_tank(state, tank)) {
      fail error.not_found()
    }

    newest_first = state.records.all().reversed()
    newest_first.page(wanted.from, wanted.limit, (id, record) => {
      if filter.tank is some(tank) and not record.tanks().has(tank) { return none }
      view(id, record)
    })
  }))
}

data RecordDetail is Json { record: format.Flat<RecordView>, final: Bool, followers: List<Text> }

fn show_record(_: SignedIn<Text>, request: Request, id: Id) -> RecordDetail {
  database.read(request, state => {
    record = format.Flat(view(id, error.found(state.records.get(id))))
    traced = history.trace(state, id)
    RecordDetail { record, final: traced.is_final, followers: traced.followers }
  })
}

data NewPressing is Json { tank: Id, liters: Amount, grapes: List<Grapes>, confirm: Bool = false }

fn post_pressing(caller: SignedIn<Text>, request: Request, new: NewPressing) -> Response {
  database.write(request, caller, (state, tx) => {
    stamp = stamps.stamp(edit tx)
    confirmed = mixing.confirmation(tx, new.confirm)
    record = cellar.press(edit state, stamp, new.tank, new.liters.units, new.grapes, confirmed)
    created(stamp, record)
  })
}

data NewBlend is Json { tank: Id, into: Id, liters: Amount, confirm: Bool = false }

fn post_blend(caller: SignedIn<Text>, request: Request, new: NewBlend) -> Response {
  database.write(request, caller, (state, tx) => {
    stamp = stamps.stamp(edit tx)
    confirmed = mixing.confirmation(tx, new.confirm)
    created(stamp, cellar.blend(edit state, stamp, new.tank, new.into, new.liters.units, confirmed))
  })
}

data NewLoss is Json { tank: Id, liters: Amount, reason: Reason }

fn post_loss(caller: SignedIn<Text>, request: Request, new: NewLoss) -> Response {
  database.write(request, caller, (state, tx) => {
    stamp = stamps.stamp(edit tx)
    created(stamp, cellar.lose(edit state, stamp, new.tank, new.liters.units, new.reason))
  })
}

data NewDeclassification is Json { tank: Id, name: Id }

fn post_declassification(
  owner: Staff<Text>,
  request: Request,
  new: NewDeclassification,
) -> Response {
  database.write(request, owner, (state, tx) => {
    stamp = stamps.stamp(edit tx)
    created(stamp, cellar.declassify(edit state, stamp, new.tank, new.name))
  })
}

data NewBottling is Json {
  tank: Id,
  name: Id,
  bottles: BottleCount,
  bottle_ml: BottleSize = records.usual_bottle,
}

fn post_bottling(caller: SignedIn<Text>, request: Request, new: NewBottling) -> Response {
  bottling = Bottling { name: new.name, bottles: new.bottles, bottle_ml: new.bottle_ml }
  database.write(request, caller, (state, tx) => {
    stamp = stamps.stamp(edit tx)
    created(stamp, cellar.bottle(edit state, stamp, new.tank, bottling))
  })
}

fn post_void(owner: Staff<Text>, request: Request, id: Id, new: NewVoid) -> Response {
  database.write(request, owner, (state, tx) => {
    void = stamps.void_mark(tx, new.reason)
    http.json_of(200, view(id, voiding.void_record(edit state, id, void)))
  })
}
