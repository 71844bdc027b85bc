# Tour Equipment Requests

This is an HTTP service on Postgres for a touring sound engineer. The engineer lists the microphones,
monitors and mixing channels that the band needs, and each venue replies with what it has. The
service shows what's missing on each date, and turns those gaps into orders to rental firms. It keeps
gear across neighboring shows where that costs no more than renting it for single nights. When later
replies make rented gear needless, it works out what can be given back.

## Trying it
This builds the server, and starts it on a development database. It needs Stet and Postgres to be
installed.

```sh
stet build
export ADMIN_TOKEN=$(openssl rand -hex 16)
kit/bin/with-database tmp/main &
until curl -fs 127.0.0.1:8080/healthz; do sleep 1; done
```

The admin opens a tour and appoints its engineer, who hands a token to everyone else. Below, the band
needs two microphones, the venue has one, and a firm supplies the other. Run it in the same shell. Its
ids are those of an empty database, and its prices are in cents.

```sh
as() { curl -s -w '\n' -H "Authorization: Bearer $1" -X "$2" "127.0.0.1:8080$3" ${4:+--json} ${4:+"$4"}; }
token() { sed 's/.*"token":"\([^"]*\)".*/\1/'; }

as $ADMIN_TOKEN POST /tours '{"name": "Spring"}'
ENGINEER=$(as $ADMIN_TOKEN POST /tours/1/engineers '{"name": "Ann"}' | token)
VENUE=$(as $ENGINEER POST /tours/1/parties '{"name": "Paradiso", "role": "venue"}' | token)
FIRM=$(as $ENGINEER POST /tours/1/parties '{"name": "North Hire", "role": "firm"}' | token)

as $ENGINEER POST /tours/1/shows '{"date": "2035-04-01", "venue_id": 2}'
as $ENGINEER POST /tours/1/shows '{"date": "2035-04-03", "venue_id": 2}'
as $ENGINEER PUT /tours/1/list '{"needs": [
  {"label": "Backing", "kind": "microphone", "quantity": 1, "model": "SM58", "alternatives": ["e835"]},
  {"label": "Lead", "kind": "microphone", "quantity": 1, "model": "SM58"}]}'
as $VENUE PATCH /tours/1/shows/1/offers '{"offers": [{"model": "SM58", "quantity": 1}]}'
as $VENUE PATCH /tours/1/shows/2/offers '{"offers": [{"model": "SM58", "quantity": 1}]}'
as $FIRM PUT /tours/1/rates '{"rates": [{"model": "e835", "handling_cents": 1500, "day_cents": 400}]}'

as $ENGINEER GET /tours/1/plan    # One e835 for three days is 2700, and for two single nights 3800.
as $ENGINEER POST /tours/1/orders '{"approach": "cheapest", "total_cents": 2700}'
as $ENGINEER GET /tours/1/gaps    # Lead is still missing on both dates.
as $FIRM PUT /tours/1/lines/1/answer '{"confirmed": 1}'
as $ENGINEER GET /tours/1/gaps    # Nothing is: Backing takes the e835, and gives Lead the SM58.
```

To run it on your own database, set `ADMIN_TOKEN` to a secret of at least 16 bytes and `DATABASE_URL`
to a Postgres 14 or later, and start `tmp/main`. It makes its own tables. It listens on `HOST` and
`PORT`, which are 127.0.0.1 and 8080 by default. If it's called by another name, set `HOSTS` too.

## What you can rely on
Once the server has read a tour's data, these promises are **proved** of the answer that it works out:
- One item fills only one need at a show, and no other way of sharing out the items fills more.
- Only a venue's offer or a firm's confirmation closes a gap.
- With a plan's gear, each coming show lacks only as many units as no firm can be asked for.
- Once a plan is ordered, planning again orders nothing, unless something else has changed.
- The `cheapest` plan never costs more than renting for single nights.
- The plan that's ordered has the total that the engineer agreed to, and a release has the agreed saving.
- Without the gear that's chosen to be given back, each show's gaps are the same as before.

These are **only tested**:
- Data is read and saved correctly, an answer is copied correctly into a reply or an order, and a reply
  always comes.
- The rules hold when requests race or are repeated. For one, nothing is ordered twice.
- Nobody sees another tour, and no venue or firm sees a rival's replies or prices.
- `cheapest` keeps gear when that saves money. It isn't always the least possible.
- The surplus has all that could be given back, at the right prices.

[The checks in full](#the-checks-in-full) gives each promise exactly, with its exceptions.

## Routes
The admin has `POST /tours`, `GET /tours` and `POST /tours/:tour/engineers`. The rest are under
`/tours/:tour`. The roles are `engineer`, `manager`, `venue` and `firm`, and the first two are the crew.

| Route | Who | What it does |
|-|-|-|
| `POST /parties` | engineer | Adds a manager, a venue or a firm, and shows its token once |
| `GET /parties` | crew | Lists them |
| `POST`, `DELETE /parties/:id/token` | engineer | Replaces a party's token, unless it's another engineer's, or shuts any party out |
| `PUT /list` | engineer | Sends the whole list, most important need first. A `kind` is `microphone`, `monitor` or `channel` |
| `GET /list` | everyone | The latest list |
| `POST /shows`, `DELETE /shows/:id` | engineer | Books or removes a date |
| `PATCH /shows/:id` | engineer | Moves a show to another `date`, `venue_id` or both |
| `GET /shows` | everyone | The dates. A venue sees only its own |
| `PATCH /shows/:id/offers` | its venue | Sends part of a reply. A quantity of 0 withdraws a model |
| `GET /shows/:id/offers` | crew, its venue | The reply so far |
| `GET /shows/:id/assignment` | crew | Which models fill each need, and what's spare |
| `GET /gaps` | crew | What's `missing` on each date, and how much of that is `not_yet_ordered` |
| `PUT /rates` | firm | Replaces its price list |
| `GET /rates` | crew, firm | The price lists. A firm sees only its own |
| `GET /plan` | crew | The `cheapest` plan beside `single_nights`, and the gaps that are `unrentable` |
| `POST /orders` | engineer | Orders one of those two, if its total is still the one given |
| `GET /orders`, `GET /orders/:id` | crew, firm | The orders, and one's lines. A firm sees only its own |
| `PUT /lines/:id/answer` | its firm | Confirms all, some or none of a line's units |
| `DELETE /lines/:id` | engineer | Cancels a line |
| `GET /surplus` | crew | The rented units and days that no show needs, and what giving them back would save |
| `POST /releases` | engineer | Gives them back, if the `saving_cents` is still the one given. `line_ids` picks just some lines |

An error is `{"error": …}`, with a `code` if a client can act on it. The lists of tours and orders
come in pages, so pass one's `next` as `?after=`. A write may have an `Idempotency-Key` header,
unless it issues a token. `GET /healthz` needs no token. NOTES.md has the finer rules and the sizes.

## Models' names
Models are matched by name, ignoring case and spaces at either end. "SM 58" isn't "SM58".

Pasted text may have characters that make a name another model, though it looks the same. So a list,
an offer or a price list gets 400, and none of it is saved, if a model's name has either of these:
- any kind of space but the ordinary one, except at its ends
- U+00AD, U+200B to U+200D, U+2060 or U+FEFF, anywhere

The error's `field` says which name to retype. Labels and parties' names may have those characters.

An offer of 0 under such a name gets 400 too, unless that show has an offer saved under it, which it
then withdraws. Otherwise a venue could think that it had withdrawn the model that looks the same. So
repeating such a withdrawal without an `Idempotency-Key` gets 400.

Other names that only look alike are still different models, such as "SM58" with a Cyrillic М, or
"Beta 58A" with two spaces.

## The cheapest plan, and its limits
For each unit, a firm charges handling each time it goes out, and a price for each calendar day that
it's away, days off included. There are no weekly rates, and there's one currency.

The `cheapest` plan keeps a unit between shows when that costs no more than returning it to that firm,
though a tie between two firms needn't keep the gear. The plan isn't always the least possible, and
these are its known limits:
- A need rents one model a night, chosen for its first unit. For gaps of 1, 11 and 1 on three days,
  at $10 a day or $15 and $1 a day, the plan is $130, and mixing the two would be $118.
- Refusals can make overlapping hires cheaper. For gaps of 1, 2 and 1, from two firms at a flat $10
  that have refused the first and the last night, the plan is $30, and $20 would do.
- A venue's items go first to the needs that can't be rented, and then to those that are dearest for
  that night alone, from the firms that haven't refused it.
- It can miss an alternative that two needs could share on different nights. If one lacks A or Z on
  April 1 and another B or Z on April 2, it rents A and B when each is a cent cheaper than Z.

## Moving a show
A show that's moved keeps its id, and the reply is the show as `GET /shows` lists it. The new date may
be past, and a tour that's full can still move a show, but neither field can be null. Another show's
date gets 409 `date_taken`, and a party that isn't one of the tour's venues gets 400 `unknown_venue`.

- If it stays at its venue, that venue's offers stand for the new date.
- If it goes to another venue, its offers are dropped, and its gaps are open until that one replies.
  Moving it back doesn't restore them.
- Rented gear keeps its dates. Look at the plan and the surplus afterward, since nothing is ordered
  or given back until you ask.

## Giving gear back
The surplus lists each line that would change, with its `saving_cents`, the units that would be
`released`, and the `parts` that would remain. A part is some units with the same `first_day`,
`last_day` and `unit_cents`.

Nothing is given back until the engineer sends a release, and then the firm needn't agree. A release
is all or nothing, and answers in the same form as the surplus. Its `line_ids` may repeat a line, and
an empty list picks none. It gets 409 `surplus_changed` if its saving isn't the one given, or if it
picks a line that's unknown or has no surplus, or if the list, a show or a line changes before it's
saved. Otherwise, if there's nothing to give back, it gets 409 `nothing_to_release`.

A line keeps its dates and `unit_cents` as ordered. Its `parts` say what's still rented, longest
first, and the gaps, the plan and its order's total go by those. `released` counts the units that
have come off its `quantity`, and off `confirmed` if it's answered. The firm answers for what's left,
and a short or lowered answer keeps the longest units.

There are two limits:
- A withdrawal during a release counts as coming after it, so look at the gaps afterward.
- Canceling a line also wipes out the price of days already used, which a release never does.

## Handing a tour over
Only the admin makes an engineer. Shutting one out also ends each token that they issued, and those
parties show `has_token: false` until an engineer issues them new ones. To hand over with no break:

1. The admin appoints the successor, by `POST /tours/:tour/engineers`.
2. The successor replaces the token of each manager, venue and firm, by `POST /parties/:id/token`,
   and hands the new ones out. A replacement is issued by whoever asked for it.
3. The successor shuts the old engineer out, by `DELETE /parties/:id/token`.

If it can't wait, shut them out first. Offers, confirmations and unanswered lines all stand, but no
plan uses a firm until it has a token again. Replacing your own token ends no other.

An engineer who's still on the tour is trusted with the tokens that they issue. They see each one, so
they could reply for a venue, or confirm a line for a firm.

## Speed
On the largest tour that the limits allow, a plan takes about 2 seconds and the surplus about one.
Releasing 50,000 lines takes about 5. The scripts in test/ print those times, but don't enforce them.

The slowest plan that has been tried by hand takes 8 seconds. The slowest surplus, with 50,000 lines
that each span the tour, takes 14 to show and 21 to release. A request is stopped at 30.

## Upgrading from an older build
- **Stop every older build before you give gear back.** Its orders may miss a release that races with
  them. A build from before releases won't start on this one's database at all, since it would count
  the days that were given back.
- **Lines from before the server recorded daily prices have none.** Their units are released or left
  alone, and never shortened.
- **Tokens from before the server recorded issuers don't end with their issuer.** They work until
  they're replaced or their own party is shut out. When you hand over a tour that old, replace every
  one, and shut out any engineer whose token the old engineer may have seen.
- **A model's name may have been saved with a character that's now refused.** It still reads and
  matches, and an offer of 0 withdraws it.

## The checks in full
The proofs cover working out an answer from the data that was read, and the order of the steps that
save it. The rules' numbers are those in NOTES.md.

### Gaps (rules 1 to 3)
These are proved:
- One item fills only one need at a show, and only a need that accepts its model.
- No other assignment fills more. So a flexible need gives way whenever both can then be met.
- Each need gets all that it can without costing one that's earlier in the list.
- A show's `assigned`, `spare` and `missing` count just the venue's offers, and the rented units that
  are confirmed for that date. An unanswered line closes no gap, and only lowers `not_yet_ordered`.
- The list of gaps has every show, and just the needs that are missing something there.

It's only tested that a need doesn't get an alternative while a better model is spare.

### Plans (rules 4, 5, 10, 16 and 17)
These are proved, of both approaches unless one is named:
- A plan counts what's already on order, even if it's unanswered, and considers each firm's rate for
  each listed model.
- Each line is at its firm's rate, and includes no day for which that firm has refused the model.
- Once a plan's lines have come, a show lacks only as many units as it calls `unrentable`. No firm
  that can still be asked could fill those.
- A line begins and ends at shows with a gap. No unit costs more than renting its model anew, from
  the cheapest firm, for each show with a gap that it covers. Both count a gap in any need, even
  one that the unit couldn't fill.
- In `cheapest`, a line's first and last shows each need all of its units, unless leaving that show
  off would save nothing.
- In `single_nights`, every unit fills a gap. `cheapest` never costs more than that plan.

These are only tested:
- Every unit of the `cheapest` plan is needed at some show, even one with no daily price. None could
  be had for less, from any firm, at just the shows that need it.
- No way to rent for single nights is cheaper than `single_nights`.
- `cheapest` is the least possible for one model that no firm has refused, and for one need that each
  venue has all of or none.
- Groups of needs that share no model cost no more in one list than each would as the whole list.

### Orders (rules 7 and 9)
These are proved:
- The plan that's ordered has the approach and the total that the engineer gave. Once it's ordered,
  planning again orders nothing, if nothing else has changed.
- No route makes an order without first checking for changes. That check compares each rate that the
  plan orders at, and no other rate or offer.
- Only ordering, a firm's answer, canceling and a release can write a line.

The check also reads the list, the shows that are still to come and the lines of listed models. It
refuses the order if any has changed, or if one of its firms has no token. Those rates and tokens are
locked before the commit. The order is run again if the list or a show has changed since it began, or
gear has been given back. It's serializable, so any other change that it didn't see counts as coming
after it.

These are only tested:
- The check notices every change that it should, and others' writes don't refuse an order
  (test/meanwhile.py, which needs `psql`).
- Nothing is ordered twice when requests race or are repeated, and a firm that's shut out is left
  with no open line.

### Giving back (rules 11 to 13, and 18)
These are proved, for the whole surplus or any lines picked from it:
- Without what's given back, each need at each show has the same `missing` and `not_yet_ordered`.
- No line gains a unit on any day, or loses one on any day up to today. Today is the earliest date
  in any time zone, so until noon UTC it's the day before the date in UTC.
- A release has the saving that the engineer gave, and only lines that they picked.
- No route saves a release without checking for changes twice. One check comes before it writes, and
  the other after it has written and taken its locks. Neither reads an offer.

Those checks read the list, the shows and the uncanceled lines, and the release locks them all. It's
the one transaction that isn't serializable, so no other tour conflicts with it.

These are only tested:
- The units that go, and their prices, are what taking one unit at a time gives. No surplus is left
  once it's all given back (src/trimming.tests).
- The checks notice every change that they should. No write on another tour, and no repeated answer,
  even makes a release start again (test/meanwhile.py). A release of 30,000 lines goes through beside
  them (test/busy_release.py).

### Moves (rules 14, 15 and 19)
It's proved that a move writes no line and no order. These are only tested:
- The orders then read as they did, and a move that's refused changes nothing.
- A show keeps its offers if it stays at its venue, and has none if it leaves and returns.
- Of several moves that race for one date, one wins and the rest get `date_taken`.

### Access (rules 6 and 8)
These are only tested:
- Each role and tour reaches only what it should, and only a venue's or a firm's own token writes
  for it.
- A venue or a firm is told the same on every route, refusals included, when a rival's replies and
  prices change (src/rivals.tests). That's one scene, in which each firm wins the same lines either
  way. It doesn't cover timing, or the ids, which NOTES.md allows to differ.
- Only those who may issue a token can, and its issuer is recorded (src/tokens.tests). A request
  that's held open fails if its token has ended by the time its transaction begins. One whose
  transaction had begun may still be saved, as coming just before.

### Saved data
Whichever route makes it, the database refuses a commit that does any of these:
- It raises or erases a firm's answer, answers or revives a canceled line, adds a line that's already
  answered, or deletes a line (rule 7).
- It brings back a released unit or leaves it confirmed, or adds a unit on any day to the parts that a
  release left (rule 12).
- It gives a tour two shows on one day (rule 15), or gives a show another venue while it has offers
  (rules 3 and 6).
- It leaves a party with a token whose recorded issuer is shut out (rule 8), or records one engineer
  as the issuer of another's.

Each time that a line is counted, the server checks that its parts have just as many units as its firm
has confirmed, or as its `quantity` while it's unanswered.

These are only tested:
- Rows are read and written correctly, and so is the JSON of replies. That includes which shows, rates
  and lines are read, when two spellings are one model, copying a plan's lines into a reply or an
  order, saving a release, and which units a short answer keeps. Generated steps compare the server
  with a plain model (src/model.tests).
- Each route that takes a model's name refuses just the characters that it should (src/fields.tests).
- Generated sequences of requests get no 500, and the largest tour works in the built server
  (test/largest.py and test/most_lines.py).
