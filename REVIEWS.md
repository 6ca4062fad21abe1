# Reviews

## 9 January 2027, at 3e3630b
**No bug found.** These were tried on the running server, with earlier days set up by SQL:
- 1,500 drawn ports with repairs, expected boxes and many ties, against a separate model that tries
  every list. The stock, both kinds of plan, the warnings about bookings and each order agreed.
- The edges of minimums, quotas and days, orders left open past their month, late acceptances, a box
  hired again, and odd names, amounts, dates and queries.
- Strangers, another depot's clerk, repeats with an `Idempotency-Key`, seven kinds of race, orders of
  4,000 while eight clerks worked, and a kill during an order, then a restart with a new ADMIN_TOKEN.
- Size. The plan took 2.6 s for 600,000 empties in 200 ports, and 6 s for 100,000 in one port with a
  year of repairs. For 1,000,000 it got 507 (memory), though `?port=` still worked.

### For the owner to decide
Each of these was seen, and looks deliberate. Boxes cost $1 a day, and the return fee is $40.
1. **Entering a repair day can halve the plan's saving.** EAST has 3 sound empties and 5 with $10
   repairs. WEST has none, and 1 booked for 20 January. The quota is 10, and the plan saves 300.00.
   Once the 5 are expected on 14 January, it saves 150.00: all 5 stay because WEST is short, though the
   port isn't. With `?count_expected=false` it saves 100.00, and not the 300.00 that leaving them out
   would suggest. This is NOTES.md's open question.
2. **A needed box can be accepted with no word to the clerk.** The only sound box is ordered back,
   since a repair covers the booking. The repair runs late, and the plan warns, but the acceptance
   gets 200 and the depot is left short.
3. **A box that the lessor has taken can stay on rent.** A December order that's accepted in January
   gets 409 until January has a quota with room. If the lessor gives none, the true day can't be
   recorded. Nor can it if the order was canceled after the lessor took the box, since a new order's
   acceptance can't be dated before that order.
4. **With no quota this month, a losing order isn't flagged as one.** A December order whose box now
   has a $5,000 repair shows only `from_an_earlier_month`.
5. **Two slips can't be undone.** An acceptance that's dated a week too early stops the rent on that
   day for good. A box that's lost, or whose number was mistyped, runs up rent for ever.
6. **One depot's stale expectation blocks the others.** WEST expects a box that's away, and it's a
   month late. EAST still gets `expected_elsewhere`, until WEST or a manager cancels it.
7. **A repeated request for a token ends the first one,** even with the same `Idempotency-Key`. So if
   it's sent twice, the token in the first reply gets 401.

## 9 January 2027, again, at fc63d45
**No bug found.** This looked where the first review didn't, on the running server:
- 2,000 drawn ports of up to 120 boxes, 9 depots and 14 lessors, with amounts from 0 to their limits
  and horizons of 1 to 3,650 days. A separate model agreed that each list was allowed, and on which of
  like boxes went, `kept`, `free_later`, `late` and the totals. Ordering half of a plan left the rest
  of its saving to the cent.
- Paging and filters with codes such as `NULL`, `1E5` and `-`, nulls in a PATCH, and years 0 to 9999.
- Two copies of the server on one database, whose connections were cut at random. Every write that was
  retried with its key was done once, and a replaced token stopped working on the other copy at once.
- An upgrade from the first release with orders open, by two copies that started together. A database
  with another time zone and date style. README.md's example, as it's written.
- 16 callers collecting for one booking, and 48 accepting under one quota.
- A new month's quotas that Postgres had no statistics for, 50,000 boxes that nearly all tie (3 s),
  twelve plans at once, four orders at once (13 s), and a repeated order of 4,600. One port's stock
  took 0.5 s for 200,000 empties, and got 500 (CPU) for 300,000, though its plan still worked.

### For the owner to decide
Each of these was seen, and an owner could fairly have wanted it. The prices are as above.
1. **A collection that's recorded by mistake can't be undone.** EAST has 2 empties and 1 booked. A clerk
   records a box as collected, and then as arrived to put that right. The booking stays filled, so the
   plan proposes both boxes with no warning. The manager would have to book that box again.
2. **Nor can a collection be recorded once the box has left.** `…/left` with `{"booking":"B"}` gets 200
   and ignores the booking, and `…/collected` then gets 409. With 4 empties and 2 that left this way,
   the plan keeps the other 2 for B and saves 0.00, not 100.00.
3. **A misspelled query is ignored,** though a misspelled field in a body gets 400. So
   `?count-expected=false` counts the expected boxes, and the plan doesn't say which way it counted.
   `?hire_id=1` gave the latest hire's rent of 0.00, where the first hire's was 373.00.
4. **Nothing warns that open orders won't fit their next quota.** With 5 open and February's quota set
   to 0, January's plan has no warning. With 3 open from December and a January quota of 1, each shows
   only `from_an_earlier_month`. The second acceptance then gets 409, as in the first review's gap 3.
5. **A new rate can only be entered as a correction, which rewrites the past.** Moving a box to a $2
   lease took its rent so far from 373.00 to 746.00. Moving one to another lessor's lease made its
   canceled order name that lessor. The box's movements don't show a correction.
6. **An account can't be closed or moved to another depot.** Replacing its token locks its holder out.
   But a token that a dismissed manager drew for a clerk's account still works, and records as that clerk.
