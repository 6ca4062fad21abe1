# Notes

## Open questions
The spec is silent on these. Each has the answer that the program gives today.
- **How far ahead does rent count?** The spec doesn't say how long a kept box would stay on hire. A
  plan counts 90 days, and the manager can ask for another number.
- **Which bookings are upcoming?** Every confirmed one that still has boxes to collect, however far
  off or overdue. Only sound empties that are in the depot now can cover it, and not laden boxes or
  those on their way. That may keep a box too many, but never one too few.
- **Is the day of acceptance charged?** No. The day of hire is, so a box with a 30-day minimum that
  was hired on 1 March may go back on 31 March, having paid for 30 days.
- **May a lessor cut this month's quota under orders that are still open from last month?** Not until
  the manager cancels enough of them, as with this month's own orders.
- **Whose calendar?** Days and months are UTC's at every port.
- **Should a plan save a place for a dearer box that's free later this month?** It doesn't. It gives
  the last place to a $1 box today, though a $5 box ends its minimum tomorrow, and doesn't say so.
- **Should the plan warn of an open order that no longer pays?** It doesn't, even if the box gets a
  $5,000 repair cost after it was ordered back.
- **May a box be accepted once a later booking needs it?** Yes, and the clerk isn't told. Only the
  manager's plan warns of it, while the order is open.
- **May an acceptance be dated before the box's last event at its depot?** Yes, back to the day of
  its order, and rent stops then. It can't be corrected afterward.
- **How does a hire end if the box is lost or sold, or its number was mistyped?** It doesn't, since
  only a lessor's acceptance ends one.
- **Should a box's earlier hires show their rent and movements?** They don't once it's hired again,
  though they're still stored.

## What must always hold
1. No return is proposed or ordered that leaves a depot short for its confirmed bookings.
2. No box is proposed or ordered back while it's within its minimum rental period.
3. A lessor never gets more boxes back at a port in a month than its quota there.
4. Each container is in exactly one place: at one depot, away between depots, or back with its lessor.
5. A box's rent stops on the day that its lessor accepts it, and not before.
6. The plan never proposes a return that costs more than it saves, and no allowed list saves more.
7. A clerk records what happens at their own depot, and at no other.
8. Only managers see what the line pays in rent and in return fees.
9. Only an account's latest token works. The first manager's is always ADMIN_TOKEN.

## Other rules
- A port keeps enough sound empties for all of its depots' bookings, so one depot's shortage holds
  back another's spare boxes of that type.
- A damaged box covers no booking, and may go back unrepaired at its latest repair cost. But it stays
  while its depot or port is short of its type, since it could be repaired.
- A quota is for all types of box together. With no quota, a lessor takes none, and a quota can't be
  lowered below the returns that it has. This month's has the open orders from earlier months too.
  It can still be entered or raised to fewer than those, and then takes no new order.
- A plan is for today, and holds nothing. Between boxes that are alike, it takes the longest hired that
  its depot can spare. Boxes at a port are alike if they have the same lessor, type and saving, and
  both or neither are damaged.
- An order is checked as a plan is, but needn't save money. If one box is refused, none is ordered.
- A box that's ordered back can't leave its depot or cover a booking until the order is canceled.
- A booking is taken even if it makes a depot short, and the plan then warns of open orders there.
  Their acceptance isn't refused for that, since it records what the lessor has done.
- An order stays open past its month, and holds a place in the next month's quota too. A return
  counts in the month that it's accepted, and is refused if that month's quota has no room.
- An acceptance may be dated from the day of its order to today, and is final. Other events are
  dated when they're recorded.
- A newly hired box is away until a depot records its arrival. An arrival is refused until the last
  depot has recorded that the box left.
- A returned box can be hired again, from the day of its acceptance. Its number then means the new hire.
- A lease's terms never change. A box's lease and day of hire can be corrected until it's ordered back.
- Money is in dollars and cents. Rent is at most $1,000 a day, a fee or a repair $1,000,000, a quota or
  a booking 1,000,000 boxes, a minimum period 36,500 days, and a plan's horizon 3,650 days.
- A code is up to 32 capital letters, digits or hyphens. A box's number is 4 capital letters and 7
  digits, and its check digit isn't tested.
