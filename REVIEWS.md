# Reviews

## 9 January 2027, at 3e3630b
**No bug found.** These were tried on the running server, with earlier days set up by SQL:
- 1,500 drawn ports with repairs, expected boxes and many ties, against a separate model that tries
  every list. The stock, both kinds of plan, the warnings about bookings and each order agreed.
- The edges of minimums, quotas and days, orders left open past their month, late acceptances, a box
  hired again, and odd names, amounts, dates and queries.
- Strangers, another depot's clerk, repeats with an `Idempotency-Key`, seven kinds of race, orders of
  4,000 while eight clerks worked, and a kill during an order, then a restart with a new ADMIN_TOKEN.
- Size. The plan took 2.6 s for 600,000 empties in 200 ports, and 6 s for 100,000 in one port with a
  year of repairs. For 1,000,000 it got 507 (memory), though `?port=` still worked.

### For the owner to decide
Each of these was seen, and looks deliberate. Boxes cost $1 a day, and the return fee is $40.
1. **Entering a repair day can halve the plan's saving.** EAST has 3 sound empties and 5 with $10
   repairs. WEST has none, and 1 booked for 20 January. The quota is 10, and the plan saves 300.00.
   Once the 5 are expected on 14 January, it saves 150.00: all 5 stay because WEST is short, though the
   port isn't. With `?count_expected=false` it saves 100.00, and not the 300.00 that leaving them out
   would suggest. This is NOTES.md's open question.
2. **A needed box can be accepted with no word to the clerk.** The only sound box is ordered back,
   since a repair covers the booking. The repair runs late, and the plan warns, but the acceptance
   gets 200 and the depot is left short.
3. **A box that the lessor has taken can stay on rent.** A December order that's accepted in January
   gets 409 until January has a quota with room. If the lessor gives none, the true day can't be
   recorded. Nor can it if the order was canceled after the lessor took the box, since a new order's
   acceptance can't be dated before that order.
4. **With no quota this month, a losing order isn't flagged as one.** A December order whose box now
   has a $5,000 repair shows only `from_an_earlier_month`.
5. **Two slips can't be undone.** An acceptance that's dated a week too early stops the rent on that
   day for good. A box that's lost, or whose number was mistyped, runs up rent for ever.
6. **One depot's stale expectation blocks the others.** WEST expects a box that's away, and it's a
   month late. EAST still gets `expected_elsewhere`, until WEST or a manager cancels it.
7. **A repeated request for a token ends the first one,** even with the same `Idempotency-Key`. So if
   it's sent twice, the token in the first reply gets 401.
