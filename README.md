# Which Empties to Hand Back

A shipping line pays daily rent on the containers that it leases. Each lessor takes only so many back at a port in a month, and charges a fee for each. This HTTP service follows the line's boxes between depots, and chooses which empty ones to hand back so that the line saves the most.

Depot clerks record boxes arriving, leaving, emptied, damaged and repaired, and say which boxes they expect. The equipment manager enters leases, bookings and quotas, and then asks for the *plan*. That lists the boxes to hand back, and the quota that will lapse even so. The manager *orders* some or all of those boxes back, and each one's rent stops when its lessor *accepts* it.

SPEC.md is the owner's brief, NOTES.md has the finer rules, and AGENTS.md is a guide to the code.

## Running it
You need Stet, and Postgres 14 or later. Choose a token for the first manager, and start the service from this folder. It builds the program, and serves it at http://127.0.0.1:8080 on a development database.

    export ADMIN_TOKEN=choose-a-long-secret
    stet run

Once it's listening, run the lines below in another shell. They set up a port with a quota of three and one empty box, ask for the plan, and hand the box back. The database has to be new, as it is on the first run.

    export ADMIN_TOKEN=choose-a-long-secret
    api() { curl -s -w '\n' -X "$1" "127.0.0.1:8080$2" -H "Authorization: Bearer $ADMIN_TOKEN" -H 'Content-Type: application/json' -d "$3"; }

    api POST /ports '{"code":"NLRTM","name":"Rotterdam"}'
    api POST /depots '{"code":"EAST","port":"NLRTM","name":"East yard"}'
    api POST /lessors '{"code":"ACME","name":"Acme Leasing"}'
    api POST /leases '{"code":"L1","lessor":"ACME","box_type":"dry_20","daily_rent":1.25,"minimum_days":180}'
    api PUT "/quotas/$(date -u +%Y-%m)/NLRTM/ACME" '{"boxes":3,"return_fee":40}'
    api POST /containers '{"number":"ACMU1234567","lease":"L1","hired_on":"2025-01-15"}'
    api POST /depots/EAST/containers/ACMU1234567/arrived '{"is_laden":false}'

    api GET /plan
    api POST /returns '{"containers":["ACMU1234567"]}'
    api POST /depots/EAST/returns/1/accepted "{\"accepted_on\":\"$(date -u +%F)\"}"
    api GET /containers/ACMU1234567/rent

The plan proposes the box with a saving of 72.50, which is 90 days of rent less the fee, and shows that 2 places will lapse. The last reply shows that its rent stopped today.

For production, build it with `stet release`. DATABASE_URL then names the database, HOST and PORT say where it listens, and HOSTS lists the names that it answers to.

## Routes
Each route takes a bearer token. Bodies are JSON, and in the tables a field with `?` is optional. A reply that's a list has `items`, and a `next` to pass as `?after=`, and takes a `?limit=` of up to 200. A write that's repeated with the same `Idempotency-Key` header is done once, except that each request for a token gets a new one. A refusal has an `error`, and usually a `code` or a `field`.

A body's field or a query name that the route doesn't take gets 400 `unknown_name`, with that `field`, and nothing changes. Only the health check, `GET /healthz`, ignores what it's sent. A GET, or a write that takes nothing, may have no body, an empty one or `{}`. Any other gets 400.

| A manager's | Takes |
|-|-|
| `POST /accounts` | `name`, `role` (`clerk` or `manager`), and a clerk's `depot` |
| `POST /accounts/:id/token` | Nothing. It returns a new token, and ends the last one. Account 1 gets 409, since its token is replaced by changing ADMIN_TOKEN |
| `POST /ports`, `POST /lessors` | `code`, `name` |
| `POST /depots` | `code`, `port`, `name` |
| `POST /leases` | `code`, `lessor`, `box_type`, `daily_rent`, `minimum_days` |
| `POST /containers` | `number`, `lease`, `hired_on` |
| `PATCH /containers/:number` | `lease?`, `hired_on?` |
| `POST /bookings` | `code`, `depot`, `box_type`, `boxes`, `due_on`, `status?` (`confirmed`, `tentative` or `canceled`) |
| `PATCH /bookings/:code` | `boxes?`, `due_on?`, `status?` |
| `PUT /quotas/:month/:port/:lessor` | `boxes`, `return_fee` |
| `GET /plan` | `?port=`, `?horizon_days=`, and `?count_expected=false` to count no expected box |
| `POST /returns` | `containers`, a list of up to about 4,000 numbers |
| `POST /returns/:id/cancel` | Nothing |
| `GET /containers/:number/rent` | `?hire=` |
| `GET /ports/:port/stock`, `/quotas/:month`, `/leases`, `/accounts` | |

| That depot's clerk's, or a manager's | Takes |
|-|-|
| `POST /depots/:depot/containers/:number/arrived` | `is_laden` |
| `…/left`, `…/emptied`, `…/repaired` | Nothing |
| `…/collected`, when a box leaves for a booking | `booking` |
| `…/damaged` | `repair_cost` |
| `POST /depots/:depot/expected` | `containers`, a list like an order's, and `ready_on`, the day from which they'll be empty there, or sound if they're damaged empties |
| `POST /depots/:depot/expected/:number/cancel` | Nothing |
| `POST /depots/:depot/returns/:id/accepted` | `accepted_on` |

| Anyone's with an account | Filters |
|-|-|
| `GET /containers` | `number`, `lessor`, `depot`, `expected_at`, `place` (`depot`, `away` or `returned`) |
| `GET /bookings`, `/returns` | `depot`, `status` |
| `GET /containers/:number/movements` | `hire` |
| `GET /containers/:number`, `/ports`, `/depots`, `/lessors` | |

A box's number means its latest hire. For an earlier one's rent or movements, pass its `id` from `GET /containers?number=` as `?hire=`.

The box types are `dry_20`, `dry_40`, `high_cube_40`, `high_cube_45`, `reefer_20`, `reefer_40`, `open_top_20`, `open_top_40`, `flat_rack_20`, `flat_rack_40` and `tank_20`.

## Expected boxes
A box that will be ready in time can cover a booking, and so free one of today's empties to go back. A depot can expect two kinds of box, for any day from today to 365 days ahead. The box then shows `expected_at` and `ready_on`. It's *late* once that day has passed, and until then it counts toward bookings that are due on or after the day.

The first kind is a box that's away, or laden in that depot. It's expected until it's empty there, arrives at another depot or is canceled, and it doesn't count while it's damaged.

The second kind is a damaged empty in that depot, whose day is when its repair will be done. It's expected until it's repaired, leaves, is accepted by its lessor or is canceled. It can't be collected until its repair is recorded. It may still go back unrepaired if the bookings are covered without it and no depot of its port is short of its type, and it doesn't count while it's ordered back. A damaged box that's emptied or arrives empty stops being expected, so send it again with the day of its repair.

## The stock
A port's stock has a line for each type of box in each depot, and one for each type in the whole port. A line has its `sound` and `damaged` empties, the boxes that are `booked`, and the `expected` boxes that count, some of which may be under `damaged` too.

`needed` is how many sound empties to keep now so that no day's bookings go short. It's the most by which the boxes due by any day outnumber the counted boxes ready by then, or else 0. `spare` and `short` compare `sound` with `needed`, and a short line has `short_on`, the first due day that it can't meet.

## The plan
The plan is for today. It weighs 90 days of rent, unless `?horizon_days=` gives another number. It covers each port that has a quota this month or an open order, and any other is only planned on `?port=`. For each port it has five lists:
- `returns` has the boxes to hand back, each with the rent that it saves, its repair cost and its fee.
- `free_later` has the empties whose minimum ends later this month, and that would save more than one of the same lessor's proposals there. Each has its `free_on`, and a `saving` that counts rent from that day to the end of the horizon. It's only a hint, so it holds no place, adds to no total and doesn't check bookings.
- `lapsing` has each quota that would still have `unused` places. Its `kept` counts the lessor's other empties there by why they stay, including those whose minimum period ends in time to use it.
- `warnings` has the open orders that need another look, each with the first `concern` below that fits.
- `late` has the late boxes, earliest first.

| Concern | What it means |
|-|-|
| `needed_for_bookings` | The order's depot or port is now short of that type of box. |
| `loses_money` | The order's `saving` is below zero at today's repair cost and this month's fee. No other concern shows a `saving`. |
| `over_quota` | The lessor has no quota at the port this month, or its open orders there and the returns that it has accepted this month come to more than that quota. |
| `from_an_earlier_month` | The order was made before this month. |

## Canceled orders
If the lessor took a box before its order was canceled, a manager can still record the acceptance, with the usual limits on its day and on that month's quota. It gets 409 unless that's the box's latest order (`not_latest`), the box is an empty in that order's depot (`not_available`), and its hire as it now stands had served its minimum by the order's day (`in_minimum_period`). A clerk gets 409 `not_open`. An accepted return is final.

## Limits
- Only a lessor's acceptance ends a hire. So there's no way to end one whose box is lost or sold, or whose number was mistyped.
- A collection can't be undone. A mistaken one is made good by raising the booking's `boxes`.
- Correcting a box's lease reprices the whole hire, from its first day. So it's no way to enter a new rate.
- An account can't be closed. It's only shut out by replacing its token.
- The whole plan has been seen to work for 600,000 empties, and to run out of memory (507) for 1,000,000, where `?port=` still worked. One port's stock worked for 200,000 empties, and ran out of time (500) for 300,000.

## How sure it is
A rule that's *proved* holds for every input to the code that decides it. That code is given boxes, bookings, quotas and orders. Reading those from the database, saving the outcome and writing the reply are always *only tested*. Some rules are also *checked on every call*, by the program or by the database, so that a request which would break one fails.

### The four promises of SPEC.md
Every plan and every order has to pass one check, in src/yard.stet, which keeps the first three promises. It's proved to allow a list of a port's empties exactly when each box has served its minimum, no lessor goes over its quota, each box's depot and port keep the sound empties that they need of its type, and no box that awaits a repair goes while a depot of the port is short of its type.

**1. A proposed return never leaves a depot short for its confirmed bookings.** It's proved that a list which passes the check costs no booking a box on any day, if the counted boxes come on time. It never counts on the repair of a box that goes. That holds for the bookings as they stand when the list is planned or ordered. An acceptance doesn't check them again, but it's proved that the plan warns of each open order whose depot or port has become short. That a box can't leave once it's ordered back is tested, and the database refuses it too.

**2. A proposed return never takes a box within its minimum rental period.** The check is proved to refuse such a box, and the acceptance of a canceled order is proved to refuse one that hadn't served its minimum by the order's day. The database also refuses any commit that orders or accepts a box within its minimum.

**3. Returns never exceed a port's monthly quota.** It's proved that a list which passes the check fits what's left of each quota, after its accepted and ordered boxes. The database refuses any commit that exceeds a quota, or that files a return under the wrong lessor, port or month. Counting those boxes and finding room for an acceptance are only tested. So is the rule that an open order from an earlier month holds a place in this one, which the database doesn't count.

**4. Each container is in exactly one place, and its rent stops on acceptance.** It's proved that a box can arrive only while it's away, that only the depot that has it can record any other movement, and that nothing moves it once it's returned. It's also proved that rent is the daily rate for each day from hire up to acceptance, and doesn't grow afterward. The database refuses any commit that puts a box in two places or on two hires at once, or accepts a box without stopping its rent.

### What else is proved
- **The stock.** A box that's away or laden counts exactly when it's neither late nor damaged, and a repair does exactly when it isn't late. No empty counts both as sound and as a repair. A line's `sound`, `booked`, `expected`, `needed`, `spare` and `short_on` are as described. Each counted box lowers `needed` by one at most.
- **The proposals.** Each is one of the port's empties, and none is listed twice. It shows that box's own rent, repair cost, fee and saving, and those that save the most come first.
- **The lapses.** A quota is listed exactly when it has places left, and with just that many. The counts under `kept` add up to the lessor's empties that stay.
- **The warnings.** An open order gets `needed_for_bookings`, `loses_money` with its saving, or `over_quota` exactly when that's the first to fit, and no order has two warnings.
- **The other lists.** `free_later` and `late` have just the boxes described, once each, with their own days and savings. The highest saving or the earliest day comes first.
- **A box's load and damage.** Its load changes only when it arrives or is emptied, and its repair cost only when it's damaged or repaired. A laden box is never accepted by its lessor, and a damaged one is never collected.
- **Expecting a box.** A depot can expect just the two kinds of box described, and not one that another depot expects. Just the movements described end that, so an expected box is never a sound empty too.
- **A canceled order** is fit to be accepted exactly when it meets the three conditions above.

### What else is checked on every call
A plan is the best that's allowed. Each box in it has to save more than it costs, and each port's list has to reach a ceiling that no allowed list can beat, which is proved in src/ceiling.stet. A plan that failed a check would get a 500, and wouldn't be shown.

The database refuses to change a lease, a returned hire or an accepted return, or to store a token for account 1. All that it lets happen to a canceled order is its acceptance, and only if it's the box's latest. It lets one depot at most expect a box, and never one that's a sound empty, in another depot or returned.

### What is only tested
- **The search** is tested to find a list that passes the plan's checks. It's compared with trying every list in 3,000 small ports, and is run on drawn ports of up to 400 boxes, with and without expected boxes and repairs.
- **The routes and their SQL** are compared with a plain model (src/history.tests). Drawn histories of ten boxes in three depots run through several months. Each request has to succeed exactly when the model allows it, and the boxes, the stock and the plan are compared after each step.
- **Parts of the plan** are only tested: which ports it covers, its totals, `?count_expected=false`, the order of ties, the reason that each `kept` box is counted under, a warning's box number and depot, and `from_an_earlier_month`. So is that neither a warning nor `free_later` changes what's proposed, ordered or accepted.
- **Some refusals** are only tested: an order for a box that isn't a free empty, an acceptance with no order, a collection that's unfit for any reason but damage, and an expected box's day that's out of range. So are finding a box's latest order, and that only a manager may accept a canceled one.
- **Some records** are only tested: that a canceled expectation and the repair of a box that's ordered back don't count, and that an earlier hire keeps its own rent and movements.
- **Access** is only tested: who may call what, that only an account's latest token works, that no reply to a clerk depends on a rent or a return fee, and that callers can act at once. src/inputs.tests sends every route bodies and query names that it doesn't take.
- **Size** is tested by the scripts in test/, on 100,000 boxes in 200 ports, where the plan takes about a second. They add three years of history, 22,000 open orders, a third of the fleet expected, or a year of repairs. They fail if the plan then takes six times as long.
