# Tour Equipment Requests

An HTTP service on Postgres for a touring sound engineer. It matches venues' replies to the band's
equipment list, shows what's missing on each date, and turns the gaps into rental orders, keeping
gear across neighboring shows where that costs no more than single nights.

## Running it
Build it with `stet build`. Then set `ADMIN_TOKEN` to a secret of at least 16 bytes and
`DATABASE_URL` to a Postgres 14 or later, and run `tmp/main`. It makes its own tables, and listens
on `HOST` and `PORT`, which are 127.0.0.1 and 8080 by default. Under another name, set `HOSTS` too.
To try it on a development database:

    export ADMIN_TOKEN=$(openssl rand -hex 16)
    kit/bin/with-database tmp/main &

The admin opens a tour and appoints its engineer, who hands a token to everyone else. Once the
server is up, on an empty database:

```sh
as() { curl -s -w '\n' -H "Authorization: Bearer $1" -X "$2" "127.0.0.1:8080$3" ${4:+--json} ${4:+"$4"}; }
token() { sed 's/.*"token":"\([^"]*\)".*/\1/'; }

as $ADMIN_TOKEN POST /tours '{"name": "Spring"}'
ENGINEER=$(as $ADMIN_TOKEN POST /tours/1/engineers '{"name": "Ann"}' | token)
VENUE=$(as $ENGINEER POST /tours/1/parties '{"name": "Paradiso", "role": "venue"}' | token)
FIRM=$(as $ENGINEER POST /tours/1/parties '{"name": "North Hire", "role": "firm"}' | token)

as $ENGINEER POST /tours/1/shows '{"date": "2035-04-01", "venue_id": 2}'
as $ENGINEER POST /tours/1/shows '{"date": "2035-04-03", "venue_id": 2}'
as $ENGINEER PUT /tours/1/list '{"needs": [
  {"label": "Backing", "kind": "microphone", "quantity": 1, "model": "SM58", "alternatives": ["e835"]},
  {"label": "Lead", "kind": "microphone", "quantity": 1, "model": "SM58"}]}'
as $VENUE PATCH /tours/1/shows/1/offers '{"offers": [{"model": "SM58", "quantity": 1}]}'
as $VENUE PATCH /tours/1/shows/2/offers '{"offers": [{"model": "SM58", "quantity": 1}]}'
as $FIRM PUT /tours/1/rates '{"rates": [{"model": "e835", "handling_cents": 1500, "day_cents": 400}]}'

as $ENGINEER GET /tours/1/plan    # One e835 for three days is 2700, and for two single nights 3800.
as $ENGINEER POST /tours/1/orders '{"approach": "cheapest", "total_cents": 2700}'
as $ENGINEER GET /tours/1/gaps    # Lead is still missing on both dates.
as $FIRM PUT /tours/1/lines/1/answer '{"confirmed": 1}'
as $ENGINEER GET /tours/1/gaps    # Nothing is: Backing takes the e835, and gives Lead the SM58.
```

## Routes
The admin has `POST /tours`, `GET /tours` and `POST /tours/:tour/engineers`. The rest are under
`/tours/:tour`. The roles are `engineer`, `manager`, `venue` and `firm`, and the first two are the crew.

| Route | Who | What it does |
|-|-|-|
| `POST /parties` | engineer | Adds a party, and shows its token once |
| `GET /parties` | crew | Lists them |
| `POST`, `DELETE /parties/:id/token` | engineer | Replaces a party's token, or shuts it out |
| `PUT /list` | engineer | Sends the whole list, most important need first. A `kind` is `microphone`, `monitor` or `channel` |
| `GET /list` | everyone | The latest list |
| `POST /shows`, `DELETE /shows/:id` | engineer | Books or removes a date |
| `GET /shows` | everyone | The dates. A venue sees only its own |
| `PATCH /shows/:id/offers` | its venue | Sends part of a reply. A quantity of 0 withdraws a model |
| `GET /shows/:id/offers` | crew, its venue | The reply so far |
| `GET /shows/:id/assignment` | crew | Which models fill each need, and what's spare |
| `GET /gaps` | crew | What's `missing` on each date, and how much of that is `not_yet_ordered` |
| `PUT /rates` | firm | Replaces its price list |
| `GET /rates` | crew, firm | The price lists. A firm sees only its own |
| `GET /plan` | crew | The `cheapest` plan beside `single_nights`, and the gaps that are `unrentable` |
| `POST /orders` | engineer | Orders one of those two, if its total is still the one given |
| `GET /orders`, `GET /orders/:id` | crew, firm | The orders, and one's lines. A firm sees only its own |
| `PUT /lines/:id/answer` | its firm | Confirms all, some or none of a line's units |
| `DELETE /lines/:id` | engineer | Cancels a line |

An error is `{"error": …}`, with a `code` if a client can act on it. The lists of tours and orders
come in pages, so pass one's `next` as `?after=`. A write may have an `Idempotency-Key` header,
unless it issues a token. `GET /healthz` needs no token. NOTES.md has the finer rules and the limits.

## What's proved
These hold for every answer that's worked out. That one always comes is only tested.
- One item fills only one need at a show, and only a need that accepts its model.
- No other assignment fills more. So a flexible need gives way whenever both can then be met.
- A need's missing units are what's left after assigning the venue's offers and the confirmed units
  of the lines that cover that date. An unanswered line closes nothing.
- Given how many of one model each night is short, its hires cover all of that, use no firm on a
  night that's marked as refused, and together cost no more than the cheapest single nights.

## What's only tested
- Reading the rows that those rules work on, matching models by name, marking refused nights, leaving
  out canceled lines, and writing the replies.
- Earlier needs have priority, and a need doesn't get an alternative while a better model is spare.
- A whole plan leaves no gap that a firm could fill, and costs no more than single nights.
- One model's hires are the cheapest possible, if no firm has refused it. A plan may not be: which
  alternative to rent is chosen by its price for one night.
- Nothing is ordered twice, even when requests race or are repeated. Each order's transaction checks
  that its plan is still current.
- Each role and tour reaches only what it should.
- The largest tour works in the built server, where a plan takes under 2 seconds (test/largest.py).
