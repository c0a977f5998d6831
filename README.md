# Vineyard Label Allowance

A winery may sell only so much wine from each hectare under its best regional name, and the surplus
has to take a humbler one. This HTTP service keeps that count for one winery. The owner enters the
plots, and each name's yield limit and blend requirements. Cellar hands record harvests, pressings,
blends, losses and bottlings. Before a tank is bottled, the service reports which names it qualifies
for, and how many bottles each of them still allows.

It does that by following each *lot*, which is one plot's wine in one vintage. A pressing is shared
among its lots by the weight of their grapes, and gives at most a liter for each kilogram. A tank is
evenly mixed, so a blend, a loss or a bottling takes from each of its lots in proportion.

Each name also has a *rank*, where 1 is the best. The owner may *declassify* a tank, which moves its
wine down to a name's rank for good. A mixture of two ranks takes the humbler, however little there
is of that wine.

Nothing that's entered is ever erased. The owner *voids* a mistyped entry, which undoes its work and
leaves it in the book, and all other entries are *standing*.

NOTES.md has the rules that must always hold, and the finer ones that aren't given here.

## Running it
Build the server and start it. The first start makes the owner's account.

```sh
stet build
OWNER_NAME=owner OWNER_PASSWORD='a long password' tmp/main
```

It listens on `HOST` and `PORT`, which are 127.0.0.1 and 8080 unless you set them. Once it's
deployed, list its host names in `HOSTS`.

Now run this in another terminal, with Python 3 and curl 7.82 or later. It presses 7,000 liters from
a hectare that may give 5,400 as brunello, bottles all that's allowed, and moves the rest down.

```sh
field() { python3 -c "import json, sys; print(json.load(sys.stdin)['$1'])"; }
token=$(curl -s 127.0.0.1:8080/login --json '{"name":"owner","password":"a long password"}' | field token)
api() { curl -s -X "$1" "127.0.0.1:8080$2" -H "Authorization: Bearer $token" ${3:+--json "$3"}; echo; }

api PUT /plots/alta '{"variety":"sangiovese","hectares":1}'
api PUT /names/brunello '{"rank":1,"plots":["alta"],"liters_per_hectare":5400,
  "blend":[{"varieties":["sangiovese"],"min_percent":100}]}'
api PUT /names/toscana '{"rank":5,"plots":["alta"],"liters_per_hectare":null}'
api POST /tanks '{"id":"t1"}'
harvest=$(api POST /harvests '{"plot":"alta","vintage":2026,"kilograms":10000}' | field id)
api POST /pressings '{"tank":"t1","liters":7000,"grapes":[{"harvest":"'$harvest'","kilograms":10000}]}'

api GET /tanks/t1/names                                               # 7200 of brunello, 9333 of toscana
api POST /bottlings '{"tank":"t1","name":"brunello","bottles":7200}'
api POST /bottlings '{"tank":"t1","name":"brunello","bottles":1}'     # refused: over_allowance
api POST /declassifications '{"tank":"t1","name":"toscana"}'
api GET /balance                                                      # 5400 bottled, 1600 in tanks
```

### Looking after the data
The server keeps everything in the folder `DATA`, which is `data` in the folder that it's started
from unless you set it.

- **Set `DATA_THERE=1` after the first start.** The server then refuses to start if its data is
  missing. Without that, a start from the wrong folder opens an empty winery, and only the log
  warns.
- **Make backups, since the server makes none.** Stop it, copy the whole folder, as with
  `cp -a data backup`, and keep the copy on another machine.
- **Stop the server before you put a copy back,** and replace the whole folder. A server that's
  still running goes on accepting writes, which are then lost, and its data may no longer open.
- **Take a backup before you upgrade.** A new release opens older data, but an earlier release
  refuses data in which a newer one has saved anything that it doesn't know.

### Replacing the owner
After a lost or stolen password, start the server with a new `OWNER_NAME` and `OWNER_PASSWORD`.
Every other owner is then shut out for good, before any request is served, and their records keep
their name. Hands are untouched, so look in `GET /hands` for any that a thief added.

- A new password alone shuts nobody out, because a start never changes an existing account's
  password.
- A misspelled `OWNER_NAME` replaces the owner too, and a start with the right one doesn't undo
  that.
- If the name is unset or gives no working owner, nobody is shut out or let back in. That happens
  with a hand's name, a replaced owner's or a password that's refused, so check that the new owner
  can log in.

## Routes
All but `POST /login` and `GET /healthz` need the token that logging in gives, as in the example.
Those marked * are the owner's.

| Route | Body or query, and what it does |
|-|-|
| `POST /login`, `POST /logout` | Logging in takes `name` and `password`, and returns a `token` |
| `POST /password` | `password`, `new_password` |
| `POST /hands`*, `GET /hands`*, `DELETE /hands/:id`* | Adding a cellar hand takes `name` and `password` |
| `PUT /plots/:id`* | `variety`, `hectares`. May take `first_vintage`, `last_vintage` and `confirm` |
| `PUT /names/:id`* | A name's terms, as below. May take `confirm` |
| `POST /tanks` | `id` |
| `DELETE /tanks/:id`* | Removes an empty tank, as below |
| `POST /harvests` | `plot`, `vintage`, `kilograms` |
| `POST /pressings` | `tank`, `liters`, `grapes`: a list of `harvest` and `kilograms`. May take `confirm` |
| `POST /blends` | `tank`, `into`, `liters`. Moves wine from one tank into another. May take `confirm` |
| `POST /losses` | `tank`, `liters`, `reason` |
| `POST /declassifications`* | `tank`, `name`. Moves all of a tank's wine down to that name's rank |
| `POST /bottlings` | `tank`, `name`, `bottles`, and `bottle_ml` if it isn't 750 |
| `POST /records/:id/void`*, `POST /harvests/:id/void`* | `reason`. Strikes a mistyped entry through, as below |
| `GET /records/:id` | One record, with whether it's `final`, and its `followers`, newest first |
| `GET /tanks/:id` | Its liters by lot, and `best_rank`, the best rank that its wine may still take |
| `GET /tanks/:id/names` | `?bottle_ml=`. Each name, with its `bottles` or the `obstacles` to it |
| `GET /names/:id/allowance` | `?vintage=`. The liters allowed, bottled and left of each plot that has that vintage |
| `GET /balance` | Each lot's liters pressed, in tanks, bottled and lost |
| `GET /plots`, `/names`, `/tanks`, `/harvests`, `/records` | `?limit=`, and `?from=` the last page's `next`. `/records?tank=` lists only those that mention that tank |

A name's terms are:
- `rank`: 1 is the best, and 1,000 the humblest. It can't change once the name is used, so leave
  gaps.
- `plots`: the plots whose wine may carry the name.
- `liters_per_hectare`: the yield limit, or `null` for none.
- `vintage_limits` (optional): a list of `vintage` and `liters_per_hectare`, for years that differ.
- `blend` (optional): a list of `varieties`, with the `min_percent` and `max_percent` of the wine
  that they may make up together.
- `min_vintage_percent` (optional): how much of the wine has to be from a single vintage.

Ids and varieties have lower-case letters, digits and hyphens. A refusal has an `error` code and a
`message`, and saves nothing. To retry a write safely, send it with an `Idempotency-Key` header, and
repeat it from the same account. A key is remembered for about 30 years, so give each new write a
new one, such as a UUID. NOTES.md says what a retry gets.

### Mixing two wines
A pressing or a blend into a tank that isn't empty mixes two wines. If nothing else is wrong with
it, it's still refused in these cases, unless it has `"confirm": true`:

| 409 | When | Who may confirm |
|-|-|-|
| `would_move_down` | The two differ in `best_rank`. Newly pressed wine has 1 | The owner. A hand gets 403 |
| `costs_bottles` | Under some name, the mixture would be offered more than one 750 ml bottle fewer than the two wines would fill apart | Anyone |

What two wines would fill *apart* is one's full offer, plus what the other would be offered after
that bottling, in whichever order gives more. Both refusals give each name that would lose more than
one bottle, with its counts apart and mixed: the best first, ties by id, and ten at most.

If dregs are the cause, record them as a loss first. The count can't foresee a name that a wine
would reach only by a later blend, so a mixture that spoils that chance isn't refused.

### Changing a plot
A plot may have a `first_vintage` and a `last_vintage`, both inclusive, which are shown only when
they're set. A first that's after the last gets 400, and a harvest outside them 409
`outside_vintages`. A change to a plot gets the first of these that applies:

| 409 | When |
|-|-|
| `outside_vintages` | It would leave a standing harvest outside the plot's vintages |
| `already_bottled` | More has been bottled than it would allow |
| `plot_harvested` | The plot has a standing harvest, and the change doesn't have `"confirm": true` |

Confirm a change to correct a typo, or to set the vintages. New hectares or a new variety apply to
every vintage. So when land is replanted or resized, give its plot a `last_vintage`, enter a new
plot whose `first_vintage` is later, and add that to its names.

**The program can't know that two plots are the same land.** In any vintage that both of them have,
each has a full allowance.

### Changing a name
Putting a name gets the first of these that applies:

| Refusal | When |
|-|-|
| 422 `unknown_plot` | It lists a plot that there isn't |
| 409 `rank_is_fixed` | It would change the rank of a name that a standing record mentions. Or wine was ever declassified to a rank that's humbler than the old one, and no humbler than the new. `confirm` doesn't help |
| 409 `already_bottled` | More has been bottled than it would allow |
| 409 `loose_terms` | It doesn't have `"confirm": true`, and would do any of the following |

- List a variety that no plot grows, and that the name didn't list before.
- Drop or widen a blend requirement, so that no new one has the same set of varieties and is as
  strict at both ends.
- Lower `min_vintage_percent`.
- Raise or remove the yield limit of a vintage that has any standing harvest.

The message gives each of the four that applies, with one variety or vintage as an example.

### Voiding a mistyped entry
The owner voids a mistyped record or harvest, and it can then be entered properly. It stays in its
list for good, with a `voided` that has the `reason`, `recorded_at` and `recorded_by`. Voiding a
record undoes exactly its work: its tanks get back their lots and `best_rank`, a pressing's
kilograms go back to their harvests, a bottling uses no allowance, and the balance leaves it out. A
retry of the write that made it doesn't enter it again.

A record's *followers* are the later standing records that mention any of its tanks, and their
followers in turn. Find the record with `GET /records?tank=`, void its followers in the order that
`GET /records/:id` gives, and then void it. An unknown id gets 404, and otherwise a void gets the
first of these that applies:

| 409 | When |
|-|-|
| `voided` | The entry is already voided. A pressing that lists a voided harvest gets this too |
| `moved_down` | The record is *final*: it or a follower is a declassification, or a pressing or a blend that mixed two ranks |
| `has_followers` | The record has followers. The message gives how many, and the newest one's id |
| `tank_removed` | The record's wine would go back to a tank that has been removed. Add that tank again first |
| `already_pressed` | A standing pressing uses some of the harvest |

There are three limits:
- **The program can't know whether voided work really happened.** If a real bottling is voided, its
  allowance can be used again though the bottles exist. Only the voided entry is left to show it.
- **A final record can't be mended,** so check a tank's records before moving its wine down. A loss
  doesn't mend a typo in a mixed tank, since it takes from every lot. If 700 liters of sangiovese
  join 300 of merlot and are typed as 7,000, writing off 6,300 leaves a 70% wine on the books as
  96%.
- **Work that's entered again is judged by today's terms.** If you void a real bottling to reach a
  typo before it, and its name has since been made stricter, it may be refused. You'd have to loosen
  the name for a while, which loosens it for every tank.

### Removing a tank
The owner removes a tank that's gone, or whose id was misspelled, and gets 204. It has to be empty,
or its wine would be nowhere: one that has any gets 409 `not_empty`. An unknown id gets 404.

A removed tank is like one that there never was, except that its records stay in the book.
`GET /records?tank=` still lists them, and gets 404 only if there's no such tank and no record,
standing or voided, mentions the id. `POST /tanks` accepts the id again, and gives an empty tank.
The book knows a tank only by its id, so the new tank's records are listed with the old one's, and
follow them. So moving the new tank's wine down makes the old one's records final. Plots and names
can't be removed.

## What's proved, and what's tested
A rule that's *proved* holds for every input, as long as the store's and the server's libraries work
as they say. A proof doesn't rule out a panic, which fails its request and saves nothing. A rule
that's *checked* isn't proved, but is tried at every change, and a change that breaks it isn't
saved. What's *only tested* has held on the cases that the tests try.

### The three promises
What's proved of these holds for every route, including any that's added later.

**Bottled volume under a name never exceeds what its plots and vintage allow.** This is proved for
each lot, even after the owner changes a plot or a name. It's also proved that the count is exactly
what the standing bottlings say. The program can only go by what's entered, so a wrong vintage, two
plots for the same land or a void of a real bottling can each allow more than the land does.

**Wine that has been moved to a humbler name never moves back up.** This is proved for new work. For
voids and changes of rank, some of it is only checked.
- It's proved that a tank's `best_rank` never improves while it has wine, and that its wine never
  goes to a tank or a name of a better rank.
- It's proved that a declassification is never voided, and that a name which is better than a rank
  that wine was declassified to stays better. That no new rank gives a tank a name that its
  `best_rank` had ruled out is only checked.
- It's only checked that work which mixed two ranks is never voided, and that wine which a void
  brings back to an emptied tank is as far down as it was. The check and the void find that rank
  with the same code, which is only tested.

**Every pressed liter is accounted for in a tank, a bottle or a recorded loss.** This is proved for
each lot, to the microliter. The tanks gain just what the standing records say was pressed, and lose
just what they say was bottled or lost. The report at `GET /balance` is only tested.

### The other rules
**Labels.** It's proved for every route that a bottled tank's wine is all from the name's plots, and
meets the blend and vintage requirements that the name has then, as NOTES.md rounds them. Each lot
counts as the variety that its plot has then, and not the one that it had at the harvest.

**Offers.** It's proved that a tank qualifies for a name exactly when it has wine that meets those
requirements, and hasn't been moved below the name's rank. The yield limit plays no part in that, so
a tank may qualify and be offered 0 bottles.

It's also proved that the offer is the most bottles for which there's both wine and allowance. Any
number up to it is accepted, and no more, if nothing has changed since. That's about one run. Split
into several, a blend may allow more or fewer because of rounding, and a count that's over
NOTES.md's limit for one request has to be split.

**Records.** It's proved for every route that a tank changes only when one of its records is made or
voided, and by just that record's wine. Wine is shared among lots as the top of this page says, to
within a microliter. A pressing takes just the kilograms that it lists, a bottling takes just what
its bottles hold, and a tank gets just the rank that its record gives it. Only an empty tank is
added or removed, and removing one changes nothing else.

It's proved that each kind of work is saved with the tanks, name and amounts that it was given, and
that it's refused only for cause, such as too little wine or the check on mixing. It's only tested
that plots, harvests and tanks are saved as they were entered, and that entries name who made them.

**Entries and voids.** It's proved for every route that no entry, plot or name is removed. An entry
changes only by being voided, once, or by a harvest's grapes being pressed or given back. A void
moves just its record's wine and grapes back, and a harvest is voided only with all of it unpressed.

It's proved that a void is refused only for the reasons under "Voiding a mistyped entry", but
finding a record's followers and whether it's final is only tested. That followers are voided first
is checked. It's only tested that after any work and voids the cellar is just as if only the
standing entries had been made.

**Mixing.** Given two wines, the check on mixing is proved to refuse just the cases under "Mixing
two wines". So an unconfirmed mixture is offered at most one 750 ml bottle fewer, under any name,
than the two would fill apart. It's only tested that the check is given the right two wines, and so
refuses no good work.

**Plots and names.** It's proved for every route that a harvest is of a known plot and of no future
year, and that no standing one is outside its plot's vintages. Likewise, a name keeps its rank while
a standing record mentions it.

Without `confirm`, it's proved that a plot with a standing harvest never changes, and that a name's
new blend and vintage requirements admit no wine that the old ones didn't. Nor does a standing
harvest gain allowance, if the name already listed its plot. That just the cases under "Changing a
plot" and "Changing a name" are refused is only tested.

**Access.** It's proved that every route but `POST /login` and `GET /healthz` asks for a signed-in
caller, and that a hand's pressing or blend moves no wine down. It's checked that only someone with
an account records anything, and that only the owner sets plots and names, declassifies, voids or
removes a tank. Logging in and out is only tested, as is the list of routes that are the owner's.
It's also only tested that a removed hand or a replaced owner is shut out, and that no start leaves
the winery without an owner.

### What else is only tested
- A route passes on what its request says, including `confirm`, and its reply shows what was worked
  out. That covers the reports, and the reasons and counts that a refusal gives.
- People can work at the same time, and a retry is recorded once, even after a crash, a disk fault
  or years of delay.
- A removed tank's records are still listed, and its id can be used again.
- Data from three earlier releases opens with the same reports, and takes voids, removals and
  vintages.
- The built server works with 10,000 lots in one tank and 30 names, and with a book of 20,000
  records.

The tests also compare the cellar with a plain model on generated work, and make bad changes by hand
to see that the rules refuse them. `stet prove --thorough` runs the proofs, and
`stet test --thorough --scripts` runs the tests.
