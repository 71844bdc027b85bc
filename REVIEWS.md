# Reviews

## 2027-01-09, at 8c76f83
Two bugs. Everything here was seen in the built server on Postgres 15. Dates are in 2035 unless
they say otherwise, and prices are in cents.

### Bugs
**1. A large release can't be saved while another tour is in use.**
- Input: tour A has 100 needs of one unit, each of its own model, and 300 shows five days apart. A
  firm asks 10 handling and 10 a day. Order the plan (30,000 lines), send an empty list, and
  `POST /releases` with `saving_cents` 600000. Meanwhile, on tour B, a firm lowers its answer to one
  line once a second (999 units, then 998, and so on). Nothing on tour A changes.
- Right answer: 200. It's within the limits, and takes about 4 seconds when B is idle. NOTES.md
  refuses a release only for its own tour's changes, and README.md says that others' writes don't.
- What happened: 503 "it took too long" after 30 seconds, on all four tries with a new database.
  Nothing was given back. If B instead moves a show and orders one line each second, it's 503 "it
  can't be done now" after 13 to 15 seconds, and a release of 10,000 lines failed on one try of two.
  A release of 1,200 lines went through, and so did the large one with an answer every 5 seconds.

**2. A firm is asked again for a date that it has refused, once no show is on that date.**
- Input: the list is one SM58, with a show on April 2. North asks 1000 handling and 500 a day, and
  South 1100 and 500. Order the plan, and North answers `confirmed: 0`. Move the show to April 3 (or
  remove it and book April 3), book April 1, and get the plan.
- Right answer: South, from April 1 to 3, for 2600. By NOTES.md, a firm that confirms less than a
  whole line "isn't asked for that model on that line's ordered dates again".
- What happened: North, from April 1 to 3, for 2500, and `POST /orders` placed it. That line needs
  the unit on April 2, which North has said it can't supply.

### For the owner to decide
NOTES.md allows each of these, or leaves it open, but they could hurt a user.
- **`cheapest` can be nearly twice the least, in a way that isn't among its known limits.** One need
  takes A or Z, and lacks a unit on April 1. Another takes B or Z, and lacks one on April 2. A and B
  are 1000 handling and 100 a day, and Z is 1001 and 100. The plan is 2200, with a saving of 0, and
  one Z for both days is 1201. The listed case of 13000 against 11800 also happens as described.
- **The engineer can order dates that they never saw.** They look at a plan for April 1 at 1500, the
  show moves to April 20, and their order for 1500 is placed for April 20.
- **Gear can be released for nothing on the day that it's out.** At 05:46 UTC on January 9, 2027, the
  surplus released a confirmed unit for that date, saving its whole price. A date comes only at noon
  UTC, which in Sydney is after the show.
- **A wrong `venue_id` destroys a reply, with no warning.** Moving the show back leaves it with no
  offers. This is the open question in NOTES.md.
- **A gap can wait on a firm that can't answer.** When the engineer who issued its token is shut out,
  its unanswered line still counts as coming. The gap has `not_yet_ordered` 0, and the plan is empty
  though another firm could fill it. Likewise a firm that's shut out still closes the gaps that it
  had confirmed, and can no longer withdraw.
- **A tie between firms doesn't always keep gear.** For shows on April 1 and 3, one firm asks 0 and
  1000 a day, and another 500 and 500. Two single nights from the first cost the same as keeping the
  second's unit, and the firm that was added first wins. NOTES.md says that a tie keeps the gear.

### Tried, with nothing else wrong
- 531 random tours of 45 steps, with offers, withdrawals, new lists and rates, moves, orders, short
  answers, cancellations and releases, half of them around today. The gaps matched a separate model
  after each step, totals added up, and no release changed a gap. Four orders showed bug 2.
- 1,500 random lists for a preferred model left spare, and 1,500 price lists for ties between models.
- Odd names (quotes, braces, `NULL`, NUL, wide and invisible characters), the years 0, 1, 9999 and
  10000, huge ids, nulls and misspelled fields. A stranger's token, another tour's and the admin's.
- Repeats with an `Idempotency-Key`. A repeat of a 30,000-line release gets 409 `already_done` in
  place of its first reply, and nothing is given back twice.
- At once: 600 parts of replies, 60 moves to one date, 8 orders, 1,800 answers, and an offer against
  a change of venue, 150 times.
- Killing the server during a large release. After the restart none of it was saved, and it could be
  sent again.

## 2027-01-09, second review, at 304e063
Two more bugs, and the second is close to bug 1. The code hasn't changed since the review above, so
its findings stand. Dates and prices are written as they are there.

### Bugs
**3. One need makes `cheapest` pay more for another, though they have no model in common.**
- Input: there are shows on April 1 to 10. One firm asks 0 handling and 1000 a day for A, 0 and 700
  for C, and 1500 and 100 for each of B and E. The list is one A (or B), and twelve C (or E). The
  venue offers no A or B. It offers 11 C on April 1 and 3, none on April 2, and 12 on the other dates.
- Right answer: at most 12300. With only the first need on the list, the plan keeps one B for 2500,
  and with only the second it's 9800. The spec asks for gear to be kept where that's cheaper. README.md
  says that NOTES.md tells when a whole plan isn't the least, and none of its three limits is this.
- What happened: 19800, with `saving_cents` 0. The first need gets one A for 10000.
- It also goes the other way. Offer 11 C on April 1 and 4, and none on April 2 and 3. The needs cost
  2500 and 18200 apart, and 23100 together. That plan keeps 11 E for April 2 and 3 at 1700 each, while
  `single_nights` in the same reply has the preferred C for those two nights at 1400 each.
- In 400 random tours of 3 to 6 unrelated needs, 24 cost more than their needs did apart, by up to 8%.

**4. A firm can block a large release by repeating an answer that changes nothing.**
- Input: order the 30,000 lines of bug 1, and have the firm confirm the first. Cut the list to that
  line's model, and `POST /releases` with `saving_cents` 594000. Meanwhile the firm sends the same
  `{"confirmed": 1}` for that line once a second. No other tour is in use.
- Right answer: 200. By NOTES.md "the firm needn't agree" to a release, which is refused only if the
  list, a show or a line changes. test/meanwhile.py counts the same answer again as harmless.
- What happened: 503 "it can't be done now" after about 21 seconds, on both tries, so the firm kept
  its whole order. Once it stopped, the same request took 2.5 seconds. Releases of 9,600 lines beside
  one repeat a second, and of 2,340 beside repeats with no pause, went through.
- Shutting out a firm with 600 lines also got that 503 once, while it was repeating an answer on four
  connections just after other heavy contention. It didn't happen again in 144 tries with a busy firm.

### For the owner to decide
NOTES.md allows each of these, but they could hurt a user.
- **A release can give back gear that a venue's withdrawal has just made necessary.** A second into a
  large release, the venue withdrew its item. The gaps then showed nothing missing, as a confirmed
  unit covered the show. The release got 200, and the show had `missing` 1. The withdrawal "counts as
  arriving just after", but the crew sees what rule 11 rules out, and the reply doesn't warn them.
- **Canceling wipes out the price of gear that's already been used.** On January 9, 2027, the engineer
  canceled a confirmed line for January 8 and 9, and its order's total went from 2000 to 0. A release
  keeps the days that have come, but canceling gets round that.
- **An order can pay for a show that's over.** At 06:46 UTC on January 9, 2027, the plan rented a unit
  from January 8, for 2000 where that day's show alone needed 1500. An order takes the whole plan, so
  the engineer would have to remove or move the past show, or wait until noon UTC.
- **Names that look the same can be different models.** An offer of `SM 58` with a no-break space, or
  of `SM58` with a zero-width space after it, as pasted text may have, fills no need for that model.

### Tried, with nothing else wrong
- Two copies of the server on one database, with 200 rounds of each race: booking against moving, an
  offer against removal, three price lists, two orders against a shut-out, two releases against an
  answer, issuing tokens against a shut-out, and two engineers shutting each other out. Some token
  races deadlocked and were retried, but none got a 5xx. The limits on firms and shows held in races.
- 400 orders, retried with their keys while the database's connections were being cut. Each was saved
  once. One key on eight requests to two copies, on another body, and from another party.
- Upgrading a database that the build at 2c19e4e had filled. The gaps, totals and tokens were kept,
  and its lines could be released and its shows moved.
- 500 random tours of one need that each venue has all of or none, through three rounds of refusals.
  `cheapest` matched a separate search. In the 400 tours of bug 3, no new order left a surplus.
- Ten more shapes of the largest tour, whose slowest plan took 6.5 seconds. An assignment, an order's
  lines and a shut-out on a tour of 40,200 lines with wide names. A 30,000-line order beside other writes.
- Paging through 230 orders as the crew and as a firm, and bad values of `after` and `limit`.
