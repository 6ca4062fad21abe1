# Which Empties to Hand Back

An HTTP service on Postgres that follows a shipping line's leased containers between depots, and chooses which empty ones to return under each lessor's monthly port quotas.

Clerks record what happens to boxes at their depot, and which boxes they expect to have empty or repaired there. The equipment manager asks for the plan, which lists the boxes whose return saves the most (rent, less repair and return fee) and the quota that will lapse even so. They order some or all of that list, and each box's rent stops when its lessor accepts it. NOTES.md has the rules, and what was decided where the spec is silent.

## Running it
It needs Postgres 14 or later. `stet run` builds it, and serves it at http://127.0.0.1:8080 on a development database:

    export ADMIN_TOKEN=choose-a-long-secret
    stet run

`stet release` builds it for production, where DATABASE_URL names the database, and HOST, PORT and HOSTS say where it listens and which names it answers to. ADMIN_TOKEN is the first manager's token. In another shell that has the same token:

    api() { curl -s -w '\n' -X "$1" "127.0.0.1:8080$2" -H "Authorization: Bearer $ADMIN_TOKEN" -H 'Content-Type: application/json' -d "$3"; }
    api POST /ports '{"code":"NLRTM","name":"Rotterdam"}'
    api POST /depots '{"code":"EAST","port":"NLRTM","name":"East yard"}'
    api POST /lessors '{"code":"ACME","name":"Acme Leasing"}'
    api POST /leases '{"code":"L1","lessor":"ACME","box_type":"dry_20","daily_rent":1.25,"minimum_days":180}'
    api PUT "/quotas/$(date -u +%Y-%m)/NLRTM/ACME" '{"boxes":3,"return_fee":40}'
    api POST /containers '{"number":"ACMU1234567","lease":"L1","hired_on":"2025-01-15"}'
    api POST /depots/EAST/containers/ACMU1234567/arrived '{"is_laden":false}'
    api GET /plan    # proposes the box, which saves 72.50, and shows 2 places lapsing
    api POST /returns '{"containers":["ACMU1234567"]}'
    api POST /depots/EAST/returns/1/accepted "{\"accepted_on\":\"$(date -u +%F)\"}"
    api GET /containers/ACMU1234567/rent

## Routes
Each takes a bearer token. Bodies are JSON, and a field with `?` is optional. A list has `items`, and a `next` to pass as `?after=`, and takes a `?limit=` of up to 200. A write that's repeated with the same `Idempotency-Key` header is done once, except that each request for a token gets a new one. A refusal has an `error`, and usually a `code` or a `field`.

A body's field or a query name that the route doesn't take gets 400 `unknown_name`, with that `field`, and nothing changes. Only the health check, `GET /healthz`, ignores what it's sent. A GET, or a write that takes nothing, may have no body, an empty one or `{}`. Any other gets 400.

| A manager's | Takes |
|-|-|
| `POST /accounts` | `name`, `role` (`clerk` or `manager`), and a clerk's `depot` |
| `POST /accounts/:id/token` | Nothing. It returns a new token, and ends the last one. Account 1 gets 409, since its token is replaced by changing ADMIN_TOKEN |
| `POST /ports`, `POST /lessors` | `code`, `name` |
| `POST /depots` | `code`, `port`, `name` |
| `POST /leases` | `code`, `lessor`, `box_type`, `daily_rent`, `minimum_days` |
| `POST /containers` | `number`, `lease`, `hired_on` |
| `PATCH /containers/:number` | `lease?`, `hired_on?` |
| `POST /bookings` | `code`, `depot`, `box_type`, `boxes`, `due_on`, `status?` (`confirmed`, `tentative` or `canceled`) |
| `PATCH /bookings/:code` | `boxes?`, `due_on?`, `status?` |
| `PUT /quotas/:month/:port/:lessor` | `boxes`, `return_fee` |
| `GET /plan` | `?port=`, `?horizon_days=`, and `?count_expected=false` to count no expected box |
| `POST /returns` | `containers`, a list of up to about 4,000 numbers |
| `POST /returns/:id/cancel` | Nothing |
| `GET /containers/:number/rent` | `?hire=` |
| `GET /ports/:port/stock`, `/quotas/:month`, `/leases`, `/accounts` | |

| That depot's clerk's, or a manager's | Takes |
|-|-|
| `POST /depots/:depot/containers/:number/arrived` | `is_laden` |
| `…/left`, `…/emptied`, `…/repaired` | Nothing |
| `…/collected`, when a box leaves for a booking | `booking` |
| `…/damaged` | `repair_cost` |
| `POST /depots/:depot/expected` | `containers`, a list like an order's, and `ready_on`, the day from which they'll be empty there, or sound if they're damaged empties |
| `POST /depots/:depot/expected/:number/cancel` | Nothing |
| `POST /depots/:depot/returns/:id/accepted` | `accepted_on` |

| Anyone's with an account | Filters |
|-|-|
| `GET /containers` | `number`, `lessor`, `depot`, `expected_at`, `place` (`depot`, `away` or `returned`) |
| `GET /bookings`, `/returns` | `depot`, `status` |
| `GET /containers/:number/movements` | `hire` |
| `GET /containers/:number`, `/ports`, `/depots`, `/lessors` | |

A box's number means its latest hire. For an earlier one's rent or movements, pass its `id` from `GET /containers?number=` as `?hire=`.

If the lessor took a box before its order was canceled, a manager can still record the acceptance, with the usual limits on its day and on that month's quota. It gets 409 unless that's the box's latest order (`not_latest`), the box is an empty in that order's depot (`not_available`), and its hire as it now stands had served its minimum by the order's day (`in_minimum_period`). A clerk gets 409 `not_open`. An accepted return is final.

The box types are `dry_20`, `dry_40`, `high_cube_40`, `high_cube_45`, `reefer_20`, `reefer_40`, `open_top_20`, `open_top_40`, `flat_rack_20`, `flat_rack_40` and `tank_20`.

A depot can expect a box that's away or laden there, up to 365 days ahead. The box shows `expected_at` and `ready_on` until it's empty there, arrives at another depot or is canceled. It counts toward bookings that are due on or after that day, unless it's damaged or late.

A depot can also expect a damaged empty that's there, for the day that its repair will be done. That box counts in the same way, though it's damaged, until it's repaired, leaves or is canceled. It can't be collected until its repair is recorded. It may still go back unrepaired if the bookings are covered without it and no depot of its port is short of its type, and it doesn't count while it's ordered back. A damaged box that's emptied or arrives empty stops being expected, so send it again with the day of its repair.

Each line of a port's stock has `booked`, `expected` (the boxes that count, some of which may be under `damaged` too) and `needed`, the sound empties to keep now so that no day's bookings go short. `spare` and `short` compare `sound` with `needed`, and a short line has `short_on`, the first due day that it can't meet.

For each port, the plan has:
- `returns`: the boxes to hand back, each with the rent that it saves, its repair cost and its fee.
- `free_later`: empties whose minimum ends later this month, and that would save more than one of the same lessor's proposals there. Each has its `free_on`, and a `saving` that counts rent from that day to the end of the horizon. It's only a hint: it holds no place, adds to no total and doesn't check bookings.
- `lapsing`: each quota that would still have `unused` places. `kept` counts the lessor's other empties there by why they stay, including those whose minimum period ends in time to use it.
- `warnings`: open orders that need another look, each with the first `concern` that fits. It's `needed_for_bookings` if that type of box is now short, `loses_money` if the order's `saving` is below zero at today's repair cost and this month's fee, `over_quota` if its lessor's open orders at the port and its returns accepted there this month come to more than this month's quota (0 if there's none), or else `from_an_earlier_month`.
- `late`: expected boxes whose `ready_on` has passed, earliest first. A port with no quota this month and no open order is only planned on `?port=`.

## Limits
- Only a lessor's acceptance ends a hire. So there's no way to end one whose box is lost or sold, or whose number was mistyped.
- A collection can't be undone. A mistaken one is made good by raising the booking's `boxes`.
- Correcting a box's lease reprices the whole hire, from its first day. So it's no way to enter a new rate.
- An account can't be closed. It's only shut out by replacing its token.

## How sure it is
**Proved.** These rules are proved of the code that decides, given the right boxes, bookings, quotas and orders. Reading those from the database, choosing which ports to plan, saving the outcome and writing the reply are only tested.

Stock:
- An expected box counts if and only if it isn't late, and is either undamaged or a damaged empty in the depot. No empty counts both as sound and as a repair.
- `needed` is the most by which the boxes due by any day outnumber the counted boxes ready by then, or else 0. Each counted box lowers it by one at most, so with none, `needed` is `booked`.
- `short_on` is the first day on which the sound and counted boxes are too few.

Lists of returns:
- A list of a port's empties is allowed if and only if all of these hold:
  - Every box has served its minimum.
  - No lessor goes over its quota.
  - Each box's depot and port keep the sound empties that they need of its type, without counting on the repair of a box that goes.
  - No box with a repair expected today or later goes while any depot of the port is short of its type.
- So an allowed list costs no booking a box on any day, if the counted boxes come on time. That's for the bookings as they stand when it's planned or ordered. An acceptance doesn't check them again.

The plan:
- Each proposal is one of the port's empties, and none is listed twice. It shows that box's own rent and repair cost, its own lessor's fee, and the rent less those two as its saving. Those that save the most come first. The totals for a port and for the plan are only tested.
- A quota is listed as lapsing if and only if it has places left after the accepted, ordered and proposed boxes, and with just that many. The counts under `kept` add up to the lessor's empties that stay. Which reason each is counted under is only tested.
- An open order gets `needed_for_bookings` if and only if its depot or port is short of its type. Any other gets `loses_money`, with its saving, if and only if its lessor has a quota there this month and that saving is below zero. Any other gets `over_quota` if and only if its lessor has no quota there this month, or one that's less than its accepted and ordered boxes. Counting those is only tested. No order has two warnings. A warning's `return_id` is proved, but its box number and depot are only tested, and so is `from_an_earlier_month`.
- `free_later` has an empty, once, if and only if its minimum ends after today and by the month's last day, and it would then save more than one of its lessor's proposals. It shows that box's own day and saving, and the highest saving comes first.
- `late` has an expected box, once, if and only if its day is before today, and the earliest comes first.

Boxes:
- A box can arrive only while it's away, only the depot that has it can record any other movement, and nothing moves it once it's returned. Its load changes only when it arrives or is emptied, and its repair cost only when it's damaged or repaired.
- A depot can expect a box if and only if no other depot does, and the box is away, or is there and laden or damaged.
- A movement ends that if and only if the box is emptied, arrives empty, arrives at another depot, or is an empty that's repaired, leaves or is accepted. So an expected box is never a sound empty too.
- A damaged box is never collected for a booking, even if it's expected. The other rules for a collection are only tested.
- A laden box is never accepted by its lessor. An empty one also needs an order and room in that month's quota, which isn't proved.
- A canceled order is fit to be accepted if and only if it's the box's latest, the box is an empty in its depot, and the hire had served its minimum by its day. Finding the latest order, and that only a manager may record it, are only tested.
- Rent is the daily rate for each day from hire up to acceptance, and doesn't grow afterward.

**Checked on every call**
- Each plan and each order has to be an allowed list, by the proved rule above.
- A plan is the best. Each box has to save more than it costs, and each port's list has to reach a ceiling that no allowed list can beat, which is proved in src/ceiling.stet. A plan that failed a check would get a 500, and wouldn't be shown.
- The database refuses a commit that exceeds a quota, or files a return under any quota but that of its own lessor, its depot's port and the month of its acceptance (of its order, while it's open).
- It also refuses one that orders or accepts a box within its minimum, puts a box in two places or on two hires at once, accepts a box without stopping its rent, changes a lease, a returned hire or an accepted return, or stores a token for account 1. All that it lets happen to a canceled order is its acceptance, and only if it's the box's latest.
- A box's row has room for one depot that expects it, and the database refuses an expected box that's a sound empty, in another depot or returned.

**Only tested**
- That the search always finds a list that passes the plan's checks: in 3,000 small ports, against trying every list, and in drawn ports of up to 400 boxes in 8 depots. Both are tried with and without expected boxes and repairs.
- The routes and their SQL, against a plain model (src/history.tests). Drawn histories of ten boxes in three depots run through several months of movements, expected boxes, bookings, quotas, orders and acceptances, including those of canceled orders. Each request has to succeed exactly when the model allows it, and the boxes, the stock and the plan are compared after each step.
- That an open order from an earlier month holds a place in this month's quota, against both new orders and a lowering of it. The database's own rule doesn't count those.
- Canceling an expected box, the limits on its day, and that a repair doesn't count while its box is ordered back.
- That `?count_expected=false` counts no expected box, and that such a plan can be ordered.
- That an order is refused if a box isn't an empty in a depot or is ordered back already, and that a box that's ordered back can't leave.
- That the longest hired of like boxes goes first, and the order of ties in `free_later` and `late`.
- That neither a warning nor `free_later` changes what's proposed, or what may be ordered or accepted. They're worked out after the proposals, and only the plan's reply uses them.
- That an earlier hire still shows its own rent and movements once its box is hired again.
- That no field or query name is ignored. src/inputs.tests finds every route by itself, and sends each one bodies and names that it doesn't take.
- Who may call what, that only an account's latest token works, that no reply to a clerk depends on a rent or a return fee, and clerks and managers acting at once.
- Size: test/fleet.py plans and orders for 100,000 boxes in 200 ports. The plan takes about a second. test/old_fleet.py times every route on that fleet with three years of history and 22,000 orders open, and the plan again once those lose money and thousands of boxes are free later. test/expected_fleet.py plans and orders with a third of the fleet expected. That plan takes about as long as with every box empty, though the script only fails at six times that. test/repair_fleet.py does the same with a third of the fleet waiting for repairs over a year, which takes about twice as long.
