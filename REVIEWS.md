# Reviews

## 2027-01-09, at 8c76f83
Two bugs. Everything here was seen in the built server on Postgres 15. Dates are in 2035 unless
they say otherwise, and prices are in cents.

### Bugs
**1. A large release can't be saved while another tour is in use.**
- Input: tour A has 100 needs of one unit, each of its own model, and 300 shows five days apart. A
  firm asks 10 handling and 10 a day. Order the plan (30,000 lines), send an empty list, and
  `POST /releases` with `saving_cents` 600000. Meanwhile, on tour B, a firm lowers its answer to one
  line once a second (999 units, then 998, and so on). Nothing on tour A changes.
- Right answer: 200. It's within the limits, and takes about 4 seconds when B is idle. NOTES.md
  refuses a release only for its own tour's changes, and README.md says that others' writes don't.
- What happened: 503 "it took too long" after 30 seconds, on all four tries with a new database.
  Nothing was given back. If B instead moves a show and orders one line each second, it's 503 "it
  can't be done now" after 13 to 15 seconds, and a release of 10,000 lines failed on one try of two.
  A release of 1,200 lines went through, and so did the large one with an answer every 5 seconds.

**2. A firm is asked again for a date that it has refused, once no show is on that date.**
- Input: the list is one SM58, with a show on April 2. North asks 1000 handling and 500 a day, and
  South 1100 and 500. Order the plan, and North answers `confirmed: 0`. Move the show to April 3 (or
  remove it and book April 3), book April 1, and get the plan.
- Right answer: South, from April 1 to 3, for 2600. By NOTES.md, a firm that confirms less than a
  whole line "isn't asked for that model on that line's ordered dates again".
- What happened: North, from April 1 to 3, for 2500, and `POST /orders` placed it. That line needs
  the unit on April 2, which North has said it can't supply.

### For the owner to decide
NOTES.md allows each of these, or leaves it open, but they could hurt a user.
- **`cheapest` can be nearly twice the least, in a way that isn't among its known limits.** One need
  takes A or Z, and lacks a unit on April 1. Another takes B or Z, and lacks one on April 2. A and B
  are 1000 handling and 100 a day, and Z is 1001 and 100. The plan is 2200, with a saving of 0, and
  one Z for both days is 1201. The listed case of 13000 against 11800 also happens as described.
- **The engineer can order dates that they never saw.** They look at a plan for April 1 at 1500, the
  show moves to April 20, and their order for 1500 is placed for April 20.
- **Gear can be released for nothing on the day that it's out.** At 05:46 UTC on January 9, 2027, the
  surplus released a confirmed unit for that date, saving its whole price. A date comes only at noon
  UTC, which in Sydney is after the show.
- **A wrong `venue_id` destroys a reply, with no warning.** Moving the show back leaves it with no
  offers. This is the open question in NOTES.md.
- **A gap can wait on a firm that can't answer.** When the engineer who issued its token is shut out,
  its unanswered line still counts as coming. The gap has `not_yet_ordered` 0, and the plan is empty
  though another firm could fill it. Likewise a firm that's shut out still closes the gaps that it
  had confirmed, and can no longer withdraw.
- **A tie between firms doesn't always keep gear.** For shows on April 1 and 3, one firm asks 0 and
  1000 a day, and another 500 and 500. Two single nights from the first cost the same as keeping the
  second's unit, and the firm that was added first wins. NOTES.md says that a tie keeps the gear.

### Tried, with nothing else wrong
- 531 random tours of 45 steps, with offers, withdrawals, new lists and rates, moves, orders, short
  answers, cancellations and releases, half of them around today. The gaps matched a separate model
  after each step, totals added up, and no release changed a gap. Four orders showed bug 2.
- 1,500 random lists for a preferred model left spare, and 1,500 price lists for ties between models.
- Odd names (quotes, braces, `NULL`, NUL, wide and invisible characters), the years 0, 1, 9999 and
  10000, huge ids, nulls and misspelled fields. A stranger's token, another tour's and the admin's.
- Repeats with an `Idempotency-Key`. A repeat of a 30,000-line release gets 409 `already_done` in
  place of its first reply, and nothing is given back twice.
- At once: 600 parts of replies, 60 moves to one date, 8 orders, 1,800 answers, and an offer against
  a change of venue, 150 times.
- Killing the server during a large release. After the restart none of it was saved, and it could be
  sent again.
