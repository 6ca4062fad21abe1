# Notes

## Open questions
The spec is silent on these. Each has the answer that the program gives today.
- **How far ahead does rent count?** The spec doesn't say how long a kept box would stay on hire. A
  plan counts 90 days, and the manager can ask for another number.
- **Which bookings are upcoming?** Every confirmed one that still has boxes to collect, however far
  off or overdue. Only sound empties that are in the depot now can cover it, and not laden boxes or
  those on their way. That may keep a box too many, but never one too few.
- **Is the day of acceptance charged?** No. The day of hire is, so a box with a 30-day minimum that
  was hired on 1 March may go back on 31 March, having paid for 30 days.
- **Whose calendar?** Days and months are UTC's at every port.

## What must always hold
1. No return is proposed or ordered that leaves a depot short for its confirmed bookings.
2. No box is proposed or ordered back while it's within its minimum rental period.
3. A lessor never gets more boxes back at a port in a month than its quota there.
4. Each container is in exactly one place: at one depot, away between depots, or back with its lessor.
5. A box's rent stops on the day that its lessor accepts it, and not before.
6. The plan never proposes a return that costs more than it saves, and no allowed list saves more.
7. A clerk records what happens at their own depot, and at no other.
