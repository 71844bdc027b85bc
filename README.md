# Tour Equipment Requests

An HTTP service on Postgres for a touring sound engineer. It matches venues' replies to the band's
equipment list, shows what's missing on each date, and turns the gaps into rental orders, keeping
gear across neighboring shows where that costs no more than single nights. When later replies make
rented gear needless, it works out what can be given back.

## Running it
Build it with `stet build`. Then set `ADMIN_TOKEN` to a secret of at least 16 bytes and
`DATABASE_URL` to a Postgres 14 or later, and run `tmp/main`. It makes its own tables, and listens
on `HOST` and `PORT`, which are 127.0.0.1 and 8080 by default. Under another name, set `HOSTS` too.
To try it on a development database:

    export ADMIN_TOKEN=$(openssl rand -hex 16)
    kit/bin/with-database tmp/main &

The admin opens a tour and appoints its engineer, who hands a token to everyone else. Once the
server is up, on an empty database:

```sh
as() { curl -s -w '\n' -H "Authorization: Bearer $1" -X "$2" "127.0.0.1:8080$3" ${4:+--json} ${4:+"$4"}; }
token() { sed 's/.*"token":"\([^"]*\)".*/\1/'; }

as $ADMIN_TOKEN POST /tours '{"name": "Spring"}'
ENGINEER=$(as $ADMIN_TOKEN POST /tours/1/engineers '{"name": "Ann"}' | token)
VENUE=$(as $ENGINEER POST /tours/1/parties '{"name": "Paradiso", "role": "venue"}' | token)
FIRM=$(as $ENGINEER POST /tours/1/parties '{"name": "North Hire", "role": "firm"}' | token)

as $ENGINEER POST /tours/1/shows '{"date": "2035-04-01", "venue_id": 2}'
as $ENGINEER POST /tours/1/shows '{"date": "2035-04-03", "venue_id": 2}'
as $ENGINEER PUT /tours/1/list '{"needs": [
  {"label": "Backing", "kind": "microphone", "quantity": 1, "model": "SM58", "alternatives": ["e835"]},
  {"label": "Lead", "kind": "microphone", "quantity": 1, "model": "SM58"}]}'
as $VENUE PATCH /tours/1/shows/1/offers '{"offers": [{"model": "SM58", "quantity": 1}]}'
as $VENUE PATCH /tours/1/shows/2/offers '{"offers": [{"model": "SM58", "quantity": 1}]}'
as $FIRM PUT /tours/1/rates '{"rates": [{"model": "e835", "handling_cents": 1500, "day_cents": 400}]}'

as $ENGINEER GET /tours/1/plan    # One e835 for three days is 2700, and for two single nights 3800.
as $ENGINEER POST /tours/1/orders '{"approach": "cheapest", "total_cents": 2700}'
as $ENGINEER GET /tours/1/gaps    # Lead is still missing on both dates.
as $FIRM PUT /tours/1/lines/1/answer '{"confirmed": 1}'
as $ENGINEER GET /tours/1/gaps    # Nothing is: Backing takes the e835, and gives Lead the SM58.
```

## Routes
The admin has `POST /tours`, `GET /tours` and `POST /tours/:tour/engineers`. The rest are under
`/tours/:tour`. The roles are `engineer`, `manager`, `venue` and `firm`, and the first two are the crew.

| Route | Who | What it does |
|-|-|-|
| `POST /parties` | engineer | Adds a manager, a venue or a firm, and shows its token once |
| `GET /parties` | crew | Lists them |
| `POST`, `DELETE /parties/:id/token` | engineer | Replaces a party's token, unless it's another engineer's, or shuts any party out |
| `PUT /list` | engineer | Sends the whole list, most important need first. A `kind` is `microphone`, `monitor` or `channel` |
| `GET /list` | everyone | The latest list |
| `POST /shows`, `DELETE /shows/:id` | engineer | Books or removes a date |
| `PATCH /shows/:id` | engineer | Moves a show to another `date`, `venue_id` or both |
| `GET /shows` | everyone | The dates. A venue sees only its own |
| `PATCH /shows/:id/offers` | its venue | Sends part of a reply. A quantity of 0 withdraws a model |
| `GET /shows/:id/offers` | crew, its venue | The reply so far |
| `GET /shows/:id/assignment` | crew | Which models fill each need, and what's spare |
| `GET /gaps` | crew | What's `missing` on each date, and how much of that is `not_yet_ordered` |
| `PUT /rates` | firm | Replaces its price list |
| `GET /rates` | crew, firm | The price lists. A firm sees only its own |
| `GET /plan` | crew | The `cheapest` plan beside `single_nights`, and the gaps that are `unrentable` |
| `POST /orders` | engineer | Orders one of those two, if its total is still the one given |
| `GET /orders`, `GET /orders/:id` | crew, firm | The orders, and one's lines. A firm sees only its own |
| `PUT /lines/:id/answer` | its firm | Confirms all, some or none of a line's units |
| `DELETE /lines/:id` | engineer | Cancels a line |
| `GET /surplus` | crew | The rented units and days that no show needs, and what giving them back would save |
| `POST /releases` | engineer | Gives them back, if the `saving_cents` is still the one given. `line_ids` picks just some lines |

An error is `{"error": …}`, with a `code` if a client can act on it. The lists of tours and orders
come in pages, so pass one's `next` as `?after=`. A write may have an `Idempotency-Key` header,
unless it issues a token. `GET /healthz` needs no token. NOTES.md has the finer rules and the limits.

## Limits of the cheapest plan
It isn't always the least possible. For one, it can miss an alternative that two needs could share on
different nights, and NOTES.md lists the others. A tie between two firms needn't keep the gear.

## Models' names
Models are matched by name, ignoring case and spaces at either end. "SM 58" isn't "SM58".

Pasted text may have characters that make a name another model, though it looks the same. So a list,
an offer or a price list gets 400, and none of it is saved, if a model's name has either of these:
- any kind of space but the ordinary one, except at its ends
- U+00AD, U+200B to U+200D, U+2060 or U+FEFF, anywhere

The error's `field` says which name to retype. Labels and parties' names may have those characters.
A model's name that's already saved with one still reads and matches.

An offer of 0 under such a name gets 400 too, unless that show has an offer saved under it, which it
then withdraws. Otherwise a venue could think that it had withdrawn the model that looks the same. So
repeating such a withdrawal without an `Idempotency-Key` gets 400.

There's one limit. Other names that only look alike are still different models, such as "SM58" with
a Cyrillic М, or "Beta 58A" with two spaces.

## Moving a show
A show that's moved keeps its id, and the reply is the show as `GET /shows` lists it. Another show's
date gets 409 `date_taken`, and a party that isn't one of the tour's venues gets 400 `unknown_venue`.

- If it stays at its venue, that venue's offers stand for the new date.
- If it goes to another venue, its offers are dropped, and its gaps are open until that one replies.
  Moving it back doesn't restore them.
- Rented gear keeps its dates. Look at the plan and the surplus afterward, since nothing is ordered
  or given back until you ask.

## Giving gear back
The surplus lists each line that would change, with its `saving_cents`, the units that would be
`released`, and the `parts` that would remain. A part is some units with the same `first_day`,
`last_day` and `unit_cents`. A release is all or nothing, and answers in the same form. It gets 409
`surplus_changed` if you need to look again, or `nothing_to_release`.

A line keeps its dates and `unit_cents` as ordered. Its `parts` say what's still rented, longest
first, and the gaps, the plan and its order's total go by those. `released` counts the units that
have come off its `quantity` and `confirmed`.

There are four limits:
- A withdrawal during a release counts as coming after it, so look at the gaps afterward.
- Canceling a line also wipes out the price of days already used, which a release never does.
- Lines from before the server recorded daily prices have none, so their units are released or left
  alone, and never shortened.
- A build from before releases won't start on this one's database, since it would count the days
  that were given back. Stop every older build that's still running before you give gear back, since
  even a later one's orders may miss a release that races with them.

## Handing a tour over
Only the admin makes an engineer. Shutting one out also ends each token that they issued, and those
parties show `has_token: false` until an engineer issues them new ones. To hand over with no break:

1. The admin appoints the successor, by `POST /tours/:tour/engineers`.
2. The successor replaces the token of each manager, venue and firm, by `POST /parties/:id/token`,
   and hands the new ones out. A replacement is issued by whoever asked for it.
3. The successor shuts the old engineer out, by `DELETE /parties/:id/token`.

If it can't wait, shut them out first. Offers, confirmations and unanswered lines all stand, but no
plan uses a firm until it has a token again. Replacing your own token ends no other.

There are two limits:
- An engineer who's still on the tour is trusted with the tokens that they issue. They see each one,
  so they could reply for a venue, or confirm a line for a firm.
- Tokens from before the server recorded issuers work until they're replaced or their own party is
  shut out. On a tour that old, replace every one, and shut out any engineer whose token the old
  engineer may have seen.

## What's proved
The proofs cover working out an answer from the data that was read, and the order of the steps that
save it. These are only tested: reading and saving that data, copying an answer into a reply, what
happens when requests race, and that an answer always comes.

**Gaps** (rules 1 to 3 in NOTES.md)
- One item fills only one need at a show, and only a need that accepts its model.
- No other assignment fills more. So a flexible need gives way whenever both can then be met.
- Each need gets all that it can without costing an earlier one.
- A show's `assigned`, `spare` and `missing` count just the venue's offers, and the rented units that
  are confirmed for that date. An unanswered line closes no gap, and only lowers `not_yet_ordered`.
- The list of gaps has every show, and just the needs that are missing something there.

**Plans** (parts of rules 4, 5, 10 and 18), by either approach
- A plan counts what's already on order, and considers each firm's rate for each listed model.
- Each line is at its firm's rate.
- No line includes a day for which its firm has refused the model, whether or not a show is on it.
- Once a plan's lines have come, a show lacks only as many units as it calls `unrentable`. No firm
  that can still be asked could fill those.
- Once a plan is ordered, planning again orders nothing, if nothing else has changed.
- A line begins and ends at shows with a gap. No unit costs more than renting its model anew, from
  the cheapest firm, for each show with a gap that it covers. Both count a gap in any need, even
  one that the unit couldn't fill.
- In `cheapest`, a line's first and last shows each need all of its units, unless leaving that show
  off would save nothing.
- In `single_nights`, every unit fills a gap.
- `cheapest` never costs more than `single_nights`. That it keeps gear when that would save money is
  only tested, and it isn't always the least possible.

**Orders** (parts of rules 4 and 9)
- The plan that's ordered has the approach and the total that the engineer gave.
- No route makes an order without first making the check for changes in the next section.
- That check compares each rate that the plan orders at, and no other rate or offer. That it notices
  every change that it should is only tested.
- Only ordering, a firm's answer, canceling and a release can write a line.

**Giving back** (part of rule 11), for the whole surplus or any lines picked from it
- Without what's given back, each need at each show has the same `missing` and `not_yet_ordered` as
  before. Which units go, that all go that could, and their prices are only tested.
- No line gains a unit on any day, or loses one on any day up to today. Today is the earliest date
  in any time zone, so until noon UTC it's the day before the date in UTC.
- A release has the saving that the engineer gave, and only lines that they picked.
- No route saves a release without making both checks for changes in the next section, with its locks
  taken in between. They read no offer, and that they notice every change that they should is only
  tested.

**Moves** (rule 14)
- A move writes no line and no order. That the orders then read as they did is only tested.

## What's checked at run time
- An order's transaction reads the list, the shows, the lines and the rates that it orders again. It
  refuses the order if any has changed, or one of its firms has no token (rule 9). Those rates and
  tokens are locked before the commit, and it's run again if the list or a show has changed since it
  began, or gear has been given back. It's serializable, so any other change that it didn't see counts
  as coming after it.
- A release's transaction reads the list, the shows and the uncanceled lines again, and refuses the
  release if any has changed (rule 11). Once it has written its cuts, it locks them all and checks
  again. It's the one transaction that isn't serializable, so no other tour conflicts with it (rule 19).
- A line that's counted for a show has just as many units in its parts as its firm has confirmed, or
  as its `quantity` while it's unanswered.
- The database refuses any commit, from any route, that raises or erases a firm's answer, answers or
  revives a line that was already canceled, adds a line that's already answered, or deletes a line.
- It refuses one that brings back a released unit or leaves it confirmed, or that adds a unit on any
  day to the parts that a release left (rule 12).
- It refuses one that gives a tour two shows on one day (rule 16), or that gives a show another venue
  while it has offers (rules 3 and 6).
- It also refuses one that leaves a party with a token whose recorded issuer is shut out (rule 8), or
  that records one engineer as the issuer of another's.

## What's only tested
- Reading and writing rows, and the JSON of replies. That includes which shows and rates are read,
  leaving out canceled lines, when two spellings are one model, and copying a plan's lines into a
  reply or an order. It also includes saving a release, that the surplus reads each line as the gaps
  do, and that a short answer keeps the longest units. Generated steps compare the server with a
  plain model (src/model.tests).
- Which characters a model's name can have, on each route that takes one (src/fields.tests).
- A need doesn't get an alternative while a better model is spare.
- Every unit of the `cheapest` plan is needed at some show, even one with no daily price. None could
  be had for less, from any firm, at just the shows that need it.
- No way to rent for single nights is cheaper than `single_nights`.
- `cheapest` is the least possible for one model that no firm has refused, and for one need that each
  venue has all of or none. A whole plan may not be, and NOTES.md says when.
- Where a list can be split into groups of needs that share no model, `cheapest` costs no more than
  the groups would, each as the whole list (rule 17).
- Nothing is ordered twice when requests race or are repeated, and a firm that's shut out is left
  with no open line.
- The surplus is what taking one unit at a time gives, and none is left once it's all given back
  (rule 13). Generated tours compare it with a plain version (src/trimming.tests).
- A move keeps a show's offers if it stays at its venue, and one that's refused changes nothing
  (rule 15). One that leaves a venue and returns has no offers (rule 20). Of several that race for
  one date, one wins and the rest get `date_taken`.
- Which changes refuse an order or a release that's being saved, and that others' writes don't
  (test/meanwhile.py, which needs `psql`). No write on another tour, and no repeated answer, even makes
  a release start again (rule 19). A release of 30,000 lines goes through beside them
  (test/busy_release.py).
- Rule 6. Each role and tour reaches only what it should, and only a venue's or a firm's own token
  writes for it. A venue or a firm is told the same on every route, refusals included, when a rival's
  replies and prices change (src/rivals.tests). That's one scene, in which each firm wins the same
  lines either way. It doesn't cover timing, or the ids, which NOTES.md allows to differ.
- Who may issue a token, and that its issuer is recorded. Generated steps try every token that was
  ever shown (src/tokens.tests). A request that's held open fails if its token has ended by the time
  its transaction begins. One whose transaction had begun may still be saved, as coming just before.
- Generated sequences of requests, orders among them, get no 500.
- The largest tour works in the built server (test/largest.py). A plan takes about 2 seconds there,
  which the script prints but doesn't enforce. The slowest that has been tried by hand takes 8.
  The surplus takes about a second there, and releasing 50,000 lines takes 5 (test/most_lines.py). The
  slowest that has been tried by hand, with 50,000 lines that each span the tour, takes 14 to show
  and 21 to release. A request is stopped at 30.
