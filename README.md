# Vineyard Label Allowance

An HTTP service that tracks how much of one winery's wine may carry each protected name. The owner
enters plots, yield limits and blend requirements. Cellar hands record harvests, pressings, blends,
losses and bottlings, and the service carries each *lot*, which is one plot's wine in one vintage,
through them. Before bottling, it reports which names a tank qualifies for and how many bottles each
still allows. NOTES.md has what must always hold, and the finer rules.

## Running it

    stet build
    OWNER_NAME=owner OWNER_PASSWORD='a long password' tmp/main

It listens on `HOST` and `PORT` (127.0.0.1:8080), and keeps its data in the folder `DATA` (data).
The owner's account is made at the first start. Once it's deployed, list its host names in `HOSTS`.

To replace the owner, as after a lost or stolen password, start with a new `OWNER_NAME` and
`OWNER_PASSWORD`. A start never changes an existing account's password. Whenever the name gives a
working owner, every other owner is shut out for good before any request is served. Their records
keep their name. Hands are untouched, so look in `GET /hands` for any that a thief added. If the name
is unset or gives no working owner, as with a hand's name, a replaced owner's or a password that's
refused, nobody is shut out or let back in. So check that the new owner can log in.

This presses 7,000 liters from a hectare that may give 5,400 under its best name:

```sh
field() { python3 -c "import json, sys; print(json.load(sys.stdin)['$1'])"; }
token=$(curl -s 127.0.0.1:8080/login --json '{"name":"owner","password":"a long password"}' | field token)
api() { curl -s -X "$1" "127.0.0.1:8080$2" -H "Authorization: Bearer $token" ${3:+--json "$3"}; echo; }

api PUT /plots/alta '{"variety":"sangiovese","hectares":1}'
api PUT /names/brunello '{"rank":1,"plots":["alta"],"liters_per_hectare":5400,
  "blend":[{"varieties":["sangiovese"],"min_percent":100}]}'
api PUT /names/toscana '{"rank":5,"plots":["alta"],"liters_per_hectare":null}'
api POST /tanks '{"id":"t1"}'
harvest=$(api POST /harvests '{"plot":"alta","vintage":2026,"kilograms":10000}' | field id)
api POST /pressings '{"tank":"t1","liters":7000,"grapes":[{"harvest":"'$harvest'","kilograms":10000}]}'

api GET /tanks/t1/names                                               # 7200 of brunello, 9333 of toscana
api POST /bottlings '{"tank":"t1","name":"brunello","bottles":7200}'
api POST /bottlings '{"tank":"t1","name":"brunello","bottles":1}'     # refused: over_allowance
api POST /declassifications '{"tank":"t1","name":"toscana"}'
api GET /balance                                                      # 5400 bottled, 1600 in tanks
```

## Routes
All but `POST /login` and `GET /healthz` need the bearer token. Those marked * are the owner's.

| Route | Body or query, and what it does |
|-|-|
| `POST /login`, `POST /logout` | Logging in takes `name` and `password`, and returns a `token` |
| `POST /password` | `password`, `new_password` |
| `POST /hands`*, `GET /hands`*, `DELETE /hands/:id`* | Adding a cellar hand takes `name` and `password` |
| `PUT /plots/:id`* | `variety`, `hectares`. May take `first_vintage`, `last_vintage` and `confirm` |
| `PUT /names/:id`* | A name's terms, as below. May take `confirm` |
| `POST /tanks` | `id` |
| `DELETE /tanks/:id`* | Removes an empty tank, as below |
| `POST /harvests` | `plot`, `vintage`, `kilograms` |
| `POST /pressings` | `tank`, `liters`, `grapes`: a list of `harvest` and `kilograms`. May take `confirm` |
| `POST /blends` | `tank`, `into`, `liters`. Moves wine from one tank into another. May take `confirm` |
| `POST /losses` | `tank`, `liters`, `reason` |
| `POST /declassifications`* | `tank`, `name`. Moves all of a tank's wine down to that name's rank |
| `POST /bottlings` | `tank`, `name`, `bottles`, and `bottle_ml` if it isn't 750 |
| `POST /records/:id/void`*, `POST /harvests/:id/void`* | `reason`. Strikes a mistyped entry through, as below |
| `GET /records/:id` | One record, with whether it's `final`, and its `followers`, newest first |
| `GET /tanks/:id` | Its liters by lot, and `best_rank`, the best rank that its wine may still take |
| `GET /tanks/:id/names` | `?bottle_ml=`. Each name, with its `bottles` or the `obstacles` to it |
| `GET /names/:id/allowance` | `?vintage=`. The liters allowed, bottled and left of each plot that has that vintage |
| `GET /balance` | Each lot's liters pressed, in tanks, bottled and lost |
| `GET /plots`, `/names`, `/tanks`, `/harvests`, `/records` | `?limit=`, and `?from=` the last page's `next`. `/records?tank=` lists only those that mention that tank |

A name's terms are:
- `rank`: 1 is the best, and 1,000 the humblest. It can't change once the name is used, so leave gaps.
- `plots`: the plots whose wine may carry the name.
- `liters_per_hectare`: the yield limit, or `null` for none.
- `vintage_limits` (optional): a list of `vintage` and `liters_per_hectare`, for years that differ.
- `blend` (optional): a list of `varieties`, with the `min_percent` and `max_percent` of the wine
  that they may make up together.
- `min_vintage_percent` (optional): how much of the wine has to be from a single vintage.

Ids and varieties have lower-case letters, digits and hyphens. A refusal has an `error` code and a
`message`, and saves nothing. To retry a write safely, send it with an `Idempotency-Key` header, and
repeat it from the same account. A key is remembered for about 30 years, so give each new write a
new one, such as a UUID.

### Mixing two wines
A pressing or a blend into a tank that isn't empty mixes two wines. If nothing else is wrong with
it, it's still refused in these cases, unless it has `"confirm": true`:

| 409 | When | Who may confirm |
|-|-|-|
| `would_move_down` | The two differ in `best_rank`. Newly pressed wine has 1 | The owner. A hand gets 403 |
| `costs_bottles` | Under some name, the mixture would be offered more than one 750 ml bottle fewer than the two wines would fill apart | Anyone |

What two wines would fill *apart* is one's full offer, plus what the other would be offered after
that bottling, in whichever order gives more. Both refusals give each name that would lose more than
one bottle, with its counts apart and mixed: the best first, ties by id, and ten at most.

If dregs are the cause, record them as a loss first. The count can't foresee a name that a wine
would reach only by a later blend, so a mixture that spoils that chance isn't refused.

### Changing a plot
A plot may have a `first_vintage` and a `last_vintage`, both inclusive, which are shown only when
they're set. A first that's after the last gets 400, and a harvest outside them 409
`outside_vintages`. A change to a plot gets the first of these that applies:

| 409 | When |
|-|-|
| `outside_vintages` | It would leave a standing harvest outside the plot's vintages |
| `already_bottled` | More has been bottled than it would allow |
| `plot_harvested` | The plot has a standing harvest, and the change doesn't have `"confirm": true` |

Confirm a change to correct a typo, or to set the vintages. New hectares or a new variety apply to
every vintage. So when land is replanted or resized, give its plot a `last_vintage`, enter a new plot
whose `first_vintage` is later, and add that to its names.

**The program can't know that two plots are the same land.** In any vintage that both of them have,
each has a full allowance.

### Changing a name
Putting a name gets the first of these that applies:

| Refusal | When |
|-|-|
| 422 `unknown_plot` | It lists a plot that there isn't |
| 409 `rank_is_fixed` | It would change the rank of a name that a standing record mentions. Or wine was ever declassified to a rank that's humbler than the old one, and no humbler than the new. `confirm` doesn't help |
| 409 `already_bottled` | More has been bottled than it would allow |
| 409 `loose_terms` | It doesn't have `"confirm": true`, and would do any of the following |

- List a variety that no plot grows, and that the name didn't list before.
- Drop or widen a blend requirement, so that no new one has the same set of varieties and is as
  strict at both ends.
- Lower `min_vintage_percent`.
- Raise or remove the yield limit of a vintage that has any standing harvest.

The message gives each of the four that applies, with one variety or vintage as an example.

### Voiding a mistyped entry
The owner voids a mistyped record or harvest, and it can then be entered properly. It stays in its
list for good, with a `voided` that has the `reason`, `recorded_at` and `recorded_by`. Other entries
are *standing*. Voiding a record undoes exactly its work: its tanks get back their lots and
`best_rank`, a pressing's kilograms go back to their harvests, a bottling uses no allowance, and the
balance leaves it out. A retry of the write that made it still gets its first reply.

A record's *followers* are the later standing records that mention any of its tanks, and their
followers in turn. Find the record with `GET /records?tank=`, void its followers in the order that
`GET /records/:id` gives, and then void it. An unknown id gets 404, and otherwise a void gets the
first of these that applies:

| 409 | When |
|-|-|
| `voided` | The entry is already voided. A pressing that lists a voided harvest gets this too |
| `moved_down` | The record is *final*: it or a follower is a declassification, or a pressing or a blend that mixed two ranks |
| `has_followers` | The record has followers. The message gives how many, and the newest one's id |
| `tank_removed` | The record's wine would go back to a tank that has been removed. Add that tank again first |
| `already_pressed` | A standing pressing uses some of the harvest |

There are two limits:
- **The program can't know whether voided work really happened.** If a real bottling is voided, its
  allowance can be used again though the bottles exist. Only the voided entry is left to show it.
- **A final record can't be mended,** so check a tank's records before moving its wine down. A loss
  doesn't mend a typo in a mixed tank, since it takes from every lot. If 700 liters of sangiovese
  join 300 of merlot and are typed as 7,000, writing off 6,300 leaves a 70% wine on the books as 96%.

### Removing a tank
The owner removes a tank that's gone, or whose id was misspelled, and gets 204. It has to be empty,
or its wine would be nowhere: one that has any gets 409 `not_empty`. An unknown id gets 404.

A removed tank is like one that there never was, except that its records stay in the book.
`GET /records?tank=` still lists them, and gets 404 only if there's no such tank and no record,
standing or voided, mentions the id. `POST /tanks` accepts the id again, and gives an empty tank. The
book knows a tank only by its id, so the new tank's records are listed with the old one's, and
follow them. Plots and names can't be removed.

## What's proved, and what's tested
The proofs take the store's and the server's libraries to work as they say. They don't rule out a
panic, which fails its request and saves nothing.

Proved for every route, including any that's added later (`State.rules` in src/state.stet):
- No lot has more bottled under a name than its plot's hectares and its vintage's limit allow, even
  after the owner changes those. What's counted is exactly what the standing bottlings say.
- A tank's `best_rank` never improves while it has wine, and the tank or name that any of its wine
  goes to is never of a better rank. That a void can't otherwise move wine back up is only checked,
  as below.
- No name is removed, or changes its rank while a standing record mentions it. A name that's better
  than a rank that any wine was declassified to stays better than that rank.
- For each lot, the tanks gain just what the standing records say was pressed, and lose just what
  they say was bottled or lost.
- No entry is removed, and a voided one never changes. Nothing changes in a standing one but its
  `voided`, and a harvest's unpressed kilograms. A harvest is voided only with all of it unpressed.
- A new tank is empty. Until it's removed, it changes only when a record that mentions it is made or
  voided, and by just that record's wine, lot for lot. Each change makes or voids at most one record.
- A tank is removed only when it's empty, and that changes no other tank and no record. No record is
  made or voided while one of its tanks is missing.
- A void moves just its record's wine back, and gives a pressing's harvests just the kilograms that
  it listed. A tank that has wine before and after keeps its rank, and a blend's wine goes back at
  the rank of the tank that it was in. A declassification is never voided.
- A declassification gives its tank the name's rank. When a pressing or a blend mixes two wines, the
  mixture takes the humbler rank, however little there is of that wine. No other record moves wine
  down.
- A hand's pressing or blend moves neither of its wines down.
- A pressing takes just the kilograms that it lists from its harvests. Its wine is shared among
  their lots by weight, to within a microliter, and is at most a liter for each kilogram.
- A blend, a loss or a bottling takes each lot's share of its tank, to within a microliter.
- A bottling takes exactly what its bottles hold. Its tank's wine is all from the name's plots, and
  meets the blend and vintage requirements that the name has then, as NOTES.md rounds them. Each
  lot counts as the variety that its plot has then, and not the one that it had at the harvest.
- A new harvest is unpressed, and is of a known plot and of this calendar year or any earlier one.
  No plot is removed, or has a standing harvest outside its vintages.
- Every route but `POST /login` and `GET /healthz` asks for a signed-in caller.

Proved of the functions that the routes call (src/cellar.stet and src/mixing.stet):
- A tank is reported to qualify for a name exactly when it has wine that meets the name's plots,
  blend and vintage requirements, and hasn't been moved below its rank. The yield limit plays no
  part in that, so a tank may qualify and be offered 0 bottles.
- Any number of bottles up to the one that's reported is accepted, and no more, if nothing has
  changed since. That's the most for which there's wine and each lot's share has allowance left.
  This is about one run. Split into several, a blend may allow more or fewer, because of rounding.
  A count that's over NOTES.md's limit for one request has to be split.
- A loss is accepted exactly when its tank has enough wine. A declassification is accepted exactly
  when its tank has wine, and its name exists and is of no better rank.
- A pressing needs a tank and enough grapes of standing harvests, and a blend needs two tanks and
  enough wine. Given those, only the check on mixing can refuse it.
- Each of those, and a bottling, saves a record with the tanks, name and amounts that it was given.
- Given two wines, the check on mixing refuses just the cases under "Mixing two wines". Unconfirmed,
  a mixture is offered at most one 750 ml bottle fewer, under any name, than the two would fill
  apart. That the check is given the right two wines, and so refuses no good work, is only tested.
  So are the names and counts in its refusals.
- Setting a plot, unconfirmed, never changes one that has a standing harvest.
- A name is saved as it's given. Unconfirmed, new terms let no wine meet its blend and vintage
  requirements that missed the old, and give no more allowance to a standing harvest of a plot that
  it already listed. That just the cases under "Changing a name" are refused, such as a variety that
  no plot grows, is only tested.
- A harvest is voided exactly when it's standing and all of it is unpressed. A record is voided
  exactly when it's standing, its `tank` is there, and it's found to have no followers and not to be
  final. Finding those is only tested.
- A tank is removed exactly when it's there and empty.

Checked at every change, and not proved:
- Only the owner sets plots and names, declassifies, voids or removes a tank, and only someone with
  an account records anything.
- No change of rank gives a tank's wine a name that its `best_rank` had ruled out.
- No record is voided before its followers, and no pressing or blend that mixed two ranks is voided.
- A void leaves its tanks with the ranks that the standing records give them, so wine that comes
  back to an emptied tank is as far down as it was. The check and the void work those ranks out with
  the same code, which is only tested.

Only tested:
- That a route passes on what the request says, and that its reply shows what was worked out. That
  includes the balance, the allowance report, `confirm`, and the reason and the counts that are given
  for a refusal or for not qualifying.
- That a plot, a harvest or a tank is saved as it was entered, and that a record or a void names the
  person who made it.
- That after any work and voids, the cellar is just as if only the standing entries had been made,
  down to which lot gets an odd microliter later.
- That data saved before there were voids opens with the same reports, and can be voided. Likewise,
  that a tank can be removed, or a plot given a last vintage, in data that's older than those.
- That a removed tank's records are still listed, and that its id can be used again.
- That a change to a plot or a name is accepted unless "Changing a plot" or "Changing a name" says
  otherwise.
- Logging in and out, which routes are the owner's, and that a removed hand is shut out.
- That a replaced owner is shut out for good, and that no start leaves the winery without an owner.
- People who work at the same time, and that a retry is recorded once, even after a crash, a disk
  fault or years of delay.
- The built server, with 10,000 lots in one tank and 30 names, and with a book of 20,000 records.

The cellar is also compared with a plain model, on generated work, voids, removals and changes of
terms, vintages and ranks (src/cellar.tests). And src/state.tests makes bad changes by hand, to see
that the rules refuse them.
