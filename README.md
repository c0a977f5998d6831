# Vineyard Label Allowance

An HTTP service that tracks how much of one winery's wine may carry each protected name. The owner
enters plots, yield limits and blend requirements. Cellar hands record harvests, pressings, blends,
losses and bottlings, and the service carries each *lot*, which is one plot's wine in one vintage,
through them. Before bottling, it reports which names a tank qualifies for and how many bottles each
still allows. NOTES.md has the open questions and the finer rules.

## Running it

    stet build
    OWNER_NAME=owner OWNER_PASSWORD='a long password' tmp/main

It listens on `HOST` and `PORT` (127.0.0.1:8080), and keeps its data in the folder `DATA` (data).
The owner's account is made at the first start. Once it's deployed, list its host names in `HOSTS`.

This presses 7,000 liters from a hectare that may give 5,400 under its best name:

```sh
field() { python3 -c "import json, sys; print(json.load(sys.stdin)['$1'])"; }
token=$(curl -s 127.0.0.1:8080/login --json '{"name":"owner","password":"a long password"}' | field token)
api() { curl -s -X "$1" "127.0.0.1:8080$2" -H "Authorization: Bearer $token" ${3:+--json "$3"}; echo; }

api PUT /plots/alta '{"variety":"sangiovese","hectares":1}'
api PUT /names/brunello '{"rank":1,"plots":["alta"],"liters_per_hectare":5400,
  "blend":[{"varieties":["sangiovese"],"min_percent":100}]}'
api PUT /names/toscana '{"rank":5,"plots":["alta"],"liters_per_hectare":null}'
api POST /tanks '{"id":"t1"}'
harvest=$(api POST /harvests '{"plot":"alta","vintage":2026,"kilograms":10000}' | field id)
api POST /pressings '{"tank":"t1","liters":7000,"grapes":[{"harvest":"'$harvest'","kilograms":10000}]}'

api GET /tanks/t1/names                                               # 7200 of brunello, 9333 of toscana
api POST /bottlings '{"tank":"t1","name":"brunello","bottles":7200}'
api POST /bottlings '{"tank":"t1","name":"brunello","bottles":1}'     # refused: over_allowance
api POST /declassifications '{"tank":"t1","name":"toscana"}'
api GET /balance                                                      # 5400 bottled, 1600 in tanks
```

## Routes
All but `POST /login` and `GET /healthz` need the bearer token. Those marked * are the owner's.

| Route | Body or query, and what it does |
|-|-|
| `POST /login`, `POST /logout` | Logging in takes `name` and `password`, and returns a `token` |
| `POST /password` | `password`, `new_password` |
| `POST /hands`*, `GET /hands`*, `DELETE /hands/:id`* | Adding a cellar hand takes `name` and `password` |
| `PUT /plots/:id`* | `variety`, `hectares` |
| `PUT /names/:id`* | A name's terms, as below |
| `POST /tanks` | `id` |
| `POST /harvests` | `plot`, `vintage`, `kilograms` |
| `POST /pressings` | `tank`, `liters`, `grapes`: a list of `harvest` and `kilograms` |
| `POST /blends` | `tank`, `into`, `liters`. Moves wine from one tank into another |
| `POST /losses` | `tank`, `liters`, `reason` |
| `POST /declassifications`* | `tank`, `name`. Moves all of a tank's wine down to that name's rank |
| `POST /bottlings` | `tank`, `name`, `bottles`, and `bottle_ml` if it isn't 750 |
| `GET /tanks/:id` | Its liters by lot, and `best_rank`, the best rank that its wine may still take |
| `GET /tanks/:id/names` | `?bottle_ml=`. Each name, with its `bottles` or the `obstacles` to it |
| `GET /names/:id/allowance` | `?vintage=`. Each plot's liters allowed, bottled and left |
| `GET /balance` | Each lot's liters pressed, in tanks, bottled and lost |
| `GET /plots`, `/names`, `/tanks`, `/harvests`, `/records` | `?limit=`, and `?from=` the last page's `next` |

A name's terms are:
- `rank`: 1 is the best, and 1,000 the humblest. It can't change later, so leave gaps.
- `plots`: the plots whose wine may carry the name.
- `liters_per_hectare`: the yield limit, or `null` for none.
- `vintage_limits` (optional): a list of `vintage` and `liters_per_hectare`, for years that differ.
- `blend` (optional): a list of `varieties`, with the `min_percent` and `max_percent` of the wine
  that they may make up together.
- `min_vintage_percent` (optional): how much of the wine has to be from a single vintage.

Ids and varieties have lower-case letters, digits and hyphens. A refusal has an `error` code and a
`message`, and saves nothing. To retry a write safely, send it with an `Idempotency-Key` header.

## What's proved, and what's tested
Proved, for every route, given that the store's library works as it says:
- No lot has more bottled under a name than its plot's hectares and its vintage's limit allow, even
  after the owner changes those. What's counted is exactly what the bottling records say.
- A tank's `best_rank` never improves while it has wine, and the tank or name that the wine goes to
  is never of a better rank. A name's rank never changes.
- For each lot, the tanks gain just what's recorded as pressed, and lose just what's recorded as
  bottled or lost. A record is never changed or removed, and nor is a harvest, except by pressing.

Proved of the calculations, whose callers are only tested:
- Wine that's drawn has each lot's exact share, to within a microliter.
- The volume that a name still allows from a tank is the most at which every lot's share fits.
- A wine qualifies only if it's all from the name's plots.

Checked at every change: only the owner sets plots and names.

Only tested:
- Blend and vintage requirements, and that a wine which meets a name's terms isn't refused.
- That a record has the liters, bottles and plots that were asked for, and that a declassification
  takes its name's rank.
- The reports, including that just the reported number of bottles can be filled. The count is
  compared with a plain model on generated sequences of work.
- Who may use each route, hands who work at the same time, and retries after crashes and disk faults.
- The built server, with 10,000 lots in one tank and 30 names.
