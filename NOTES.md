# Notes

## Open questions
None.

## What must always hold
1. No return is proposed or ordered that leaves its depot or port short for confirmed bookings on any
   day.
2. No box is proposed, ordered back or accepted while it's within its minimum rental period.
3. A lessor never gets more boxes back at a port in a month than its quota there.
4. Each container is in exactly one place: at one depot, away between depots, or back with its lessor.
5. A box's rent stops on the day that its lessor accepts it, and not before, however that's recorded.
6. The plan never proposes a return that costs more than it saves, and no allowed list saves more.
7. A clerk records what happens, and expects or cancels boxes, at their own depot and at no other.
8. Only managers see what the line pays in rent and in return fees.
9. Only an account's latest token works. The first manager's is always ADMIN_TOKEN.
10. An open order that loses money at this month's fee, or whose lessor's open orders at the port won't
    all fit this month's quota, has a warning that says more than its age. Neither a warning nor
    `free_later` changes what's proposed, or what may be ordered or accepted.
11. A box counts toward bookings once at most, as sound or as expected, at one depot, and never for a
    booking that's due before it's ready. Whether it's expected never decides if a movement is taken,
    so a damaged box isn't collected until its repair is recorded.
12. Hiring a box again never changes or hides an earlier hire's rent or movements.
13. A request that succeeds has had no field or query name ignored, unless it's the health check.

## Other rules
These are the ones that neither SPEC.md nor README.md gives.

### Hires and movements
- Days and months are UTC's at every port.
- The day of hire is charged, and the day of acceptance isn't. So a box with a 30-day minimum that was
  hired on 1 March may go back on 31 March, having paid for 30 days.
- A newly hired box is away until a depot records its arrival. A movement is dated when it's recorded.
- A box's lease and day of hire can be corrected unless it's ordered back or returned.
- A returned box can be hired again, from the day of its acceptance. For `?hire=`, a whole number that
  isn't one of that box's hires gets 404, however large it is. Any other value gets 400, even an empty
  one.

### Bookings and expected boxes
- Every confirmed booking that still has boxes to collect is upcoming, however far off or overdue. Only
  a sound empty covers one that's overdue, and `short_on` may be in the past.
- A port's `needed` is for all of its depots' bookings and expected boxes together. So one depot's
  shortage holds back another's spare boxes of that type, unless boxes expected in the port cover it.
- A booking, a change to one, or an expected box's cancellation or later day is taken even if it makes
  a depot short. An open order there can still be accepted, and the clerk isn't told.
- A box stays expected, for the same day, when it's late, gets a new repair cost or is ordered back. One
  that's ordered back can be given a day too, and is late like any other.
- A list of expected boxes gets 200, with the boxes in the order that they were sent. If any is unfit,
  none is recorded, and the refusal names the first. A box that one depot expects gets
  `expected_elsewhere` from any other, even if it's in that first depot.

### Which boxes go back
- A damaged box may go back unrepaired at its latest repair cost, but stays while its depot or port is
  short of its type, since it could be repaired. The wider hold on one that's expected, while any depot
  of its port is short, ends once it's late or its day is canceled.
- `?count_expected=false` holds for the whole plan, including its warnings and `kept`, and an empty
  value gets 400. It doesn't lift that wider hold, so that such a plan can always be ordered. An order
  always counts the expected boxes.
- A plan holds nothing. Between boxes that are alike, it takes the longest hired that its depot can
  spare. Boxes at a port are alike if they have the same lessor, type and saving, and both or neither
  are damaged.
- Ties in `free_later` go to the earlier `free_on`. There and in `late`, they then go to the lower number.

### Orders and quotas
- An order needn't save money, but is warned of even if it never did. If one box is refused, none is
  ordered. A box that's ordered back covers no booking until the order is canceled.
- A quota is for all types of box together. With no quota, a lessor takes none, and a quota can't be
  lowered below the returns that it has.
- An order stays open past its month, and then holds a place in the current month's quota too, against
  new orders and against lowering it. That quota can still be entered or raised to fewer than such
  orders, and then takes no new one.
- An acceptance may be dated from the day of its order to today, even before the box's last movement.
  It counts in the month of that day, and is refused unless that month's other orders and acceptances
  leave room. Open orders from earlier months don't hold it back.
- A canceled order is accepted under the box's lease as it now stands, even if that's another lessor's,
  and even if the box has left and come back.

### Input
- An unknown query name gets 400 after a stranger's 401, and after a clerk's 403 on a manager's route.
  It comes ahead of what's wrong with the path's values, even if the depot is another clerk's.
- An empty `?port=` plans every port, and a query name that's sent twice gets 400.
- Money is in dollars and cents. Rent is at most $1,000 a day, a fee or a repair $1,000,000, a quota or
  a booking 1,000,000 boxes, a minimum period 36,500 days, and a plan's horizon 3,650 days.
- A code is up to 32 capital letters, digits or hyphens. A box's number is 4 capital letters and 7
  digits, and its check digit isn't tested.
