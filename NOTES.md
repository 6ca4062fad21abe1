# Notes

## Open questions
None.

## What must always hold
1. No return is proposed or ordered that leaves its depot or port short for confirmed bookings on any
   day.
2. No box is proposed, ordered back or accepted while it's within its minimum rental period.
3. A lessor never gets more boxes back at a port in a month than its quota there.
4. Each container is in exactly one place: at one depot, away between depots, or back with its lessor.
5. A box's rent stops on the day that its lessor accepts it, and not before, however that's recorded.
6. The plan never proposes a return that costs more than it saves, and no allowed list saves more.
7. A clerk records what happens, and expects or cancels boxes, at their own depot and at no other.
8. Only managers see what the line pays in rent and in return fees.
9. Only an account's latest token works. The first manager's is always ADMIN_TOKEN.
10. While its lessor has a quota there this month, an open order that costs more than it saves always
    has a warning.
11. Neither a warning nor `free_later` changes what's proposed, or what may be ordered or accepted.
12. Hiring a box again never changes or hides an earlier hire's rent or movements.
13. A box counts toward bookings once at most, at one depot, and never for a booking that's due before
    the box is ready.
14. No movement is refused because a box is expected, or no longer is.
15. A box is never collected for a booking until its repair is recorded.
16. A repaired box is never counted as both sound and expected.
17. A request that succeeds has had no field or query name ignored, unless it's the health check.
18. While a lessor's open orders at a port won't all fit this month's quota, each has a warning that
    says more than its age.

## Other rules
- Days and months are UTC's at every port.
- The day of hire is charged, and the day of acceptance isn't. So a box with a 30-day minimum that was
  hired on 1 March may go back on 31 March, having paid for 30 days.
- A plan counts 90 days of rent, unless the manager asks for another horizon.
- Every confirmed booking that still has boxes to collect is upcoming, however far off or overdue.
  It's covered by a sound empty that's in the depot now, or by a counted box that's ready by its due
  day. So only the first kind covers one that's overdue.
- An expected box is late once its `ready_on` is before today, and then doesn't count. Nor does a damaged
  one that's away or laden. A damaged empty counts from its day, unless it's ordered back.
- `needed` is the most, on any day, by which the boxes due by then outnumber the counted boxes ready by
  then, or else 0. It decides what's spare or short. `short_on` is a due day, so it may be in the past.
- A port's `needed` is for all of its depots' bookings and expected boxes together. So one depot's
  shortage holds back another's spare boxes of that type, unless boxes expected in the port cover it.
- A depot can expect a box that's away or laden there, for a day from today to 365 days ahead. That
  ends when the box is empty there, arrives at another depot or is canceled, and not when it's late.
- It can also expect a damaged empty that's there, for the day from which it will be sound. That ends
  when the box is repaired, leaves, is accepted by its lessor or is canceled. A new repair cost doesn't
  change the day. A box that's ordered back can be given a day and keeps one, and is late like any other.
- A list of expected boxes gets 200, with the boxes in the order that they were sent. If several are
  unfit, the refusal names the first. A box that's in a depot that expects it gets `expected_elsewhere`
  from any other.
- A late box doesn't put its port in `GET /plan`.
- `?count_expected=false` holds for the whole plan, including its warnings and `kept`. An empty value
  gets 400. An order always counts the expected boxes.
- A damaged box may go back unrepaired at its latest repair cost. But it stays while its depot or port
  is short of its type, since it could be repaired.
- A damaged empty that's expected may go back unrepaired too, if the bookings are covered without it. A
  list of returns can't count on the repair of a box that's in it. Unless it's late, such a box also
  stays while any depot of its port is short of its type, since the plan couldn't then be sure of the
  best list (rule 6). Canceling its day lifts that. It holds with `?count_expected=false` too, so that
  such a plan can always be ordered.
- A quota is for all types of box together. With no quota, a lessor takes none, and a quota can't be
  lowered below the returns that it has. This month's has the open orders from earlier months too, so
  the manager has to cancel enough of those first. It can still be entered or raised to fewer than
  those, and then takes no new order.
- A plan is for today, and holds nothing. Between boxes that are alike, it takes the longest hired that
  its depot can spare. Boxes at a port are alike if they have the same lessor, type and saving, and
  both or neither are damaged.
- A plan saves no place for a dearer box that's free later. It lists under `free_later` each empty whose
  minimum ends after today and by the month's last day, if it would save more than one of its lessor's
  proposals at that port. Its rent counts only for the horizon's days that are left once it's free.
  The highest saving comes first, then the earlier `free_on`, then the lower number.
- An order is checked as a plan is, but needn't save money. If one box is refused, none is ordered.
- A box that's ordered back can't leave its depot or cover a booking until the order is canceled.
- A booking, a change to one, or an expected box's cancellation or later day is taken even if it makes
  a depot short. The plan then warns of open orders there, as it does when late boxes make it short.
  Their acceptance isn't refused for that, and the clerk isn't told, since it records what the lessor
  has done.
- An open order loses money if its rent over the plan's horizon is less than the box's repair cost now
  and this month's fee, even if it never paid. With no quota this month, it's `over_quota` instead.
- An order gets one warning at most, the first that fits of `needed_for_bookings`, `loses_money`,
  `over_quota` and `from_an_earlier_month`. Only `loses_money` has a `saving`.
- An order stays open past its month, and holds a place in the next month's quota too. A return
  counts in the month that it's accepted, and is refused if that month's quota has no room.
- An acceptance may be dated from the day of its order to today, even before the box's last event,
  since clerks record those late. Rent stops on that day, and it can't be corrected. Other events are
  dated when they're recorded.
- A canceled order is accepted under the box's lease as it now stands, even if that's another lessor's,
  and even if the box has left and come back. As for any acceptance, the quota's room is what that
  month's other orders and acceptances leave. Open orders from earlier months don't hold it back.
- Only a lessor's acceptance ends a hire, even if the box is lost or sold, or its number was mistyped.
- A newly hired box is away until a depot records its arrival. An arrival is refused until the last
  depot has recorded that the box left.
- A returned box can be hired again, from the day of its acceptance. Its number then means the new hire,
  unless `?hire=` asks for an earlier one's rent or movements. A whole number that isn't one of that
  box's hires gets 404, however large it is. Any other value gets 400, even an empty one.
- A lease's terms never change. A box's lease and day of hire can be corrected unless it's ordered back
  or returned.
- An unknown query name gets 400 after a stranger's 401, and after a clerk's 403 on a manager's route.
  It comes ahead of what's wrong with the path's values, even if the depot is another clerk's.
- Money is in dollars and cents. Rent is at most $1,000 a day, a fee or a repair $1,000,000, a quota or
  a booking 1,000,000 boxes, a minimum period 36,500 days, and a plan's horizon 3,650 days.
- A code is up to 32 capital letters, digits or hyphens. A box's number is 4 capital letters and 7
  digits, and its check digit isn't tested.
