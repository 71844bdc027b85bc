# Notes

## Open questions about the spec
- **May a firm learn how many lines went to others?** Orders and lines are numbered in one sequence
  for the whole service, so the gaps in a firm's own ids count everyone else's, which can depend on
  a rival's prices. They show no price, model or name. That's taken to be within rule 6, as is
  learning which lines it won. Hiding it would take random ids, which changes the API.
- **Who gets an item when two needs want it and only one can be met?** The spec only covers the case
  where both can. The need that's earlier in the list keeps it, so the engineer sets the priorities.
- **Is a venue's offer already its confirmation?** It's taken to be, with no second step.
- **Does a later part of a reply add to an earlier one?** For the same model it replaces the number,
  so a part that's sent twice doesn't count twice.
- **How do firms charge?** For each unit, a handling fee each time it goes out, and a price for each
  calendar day that it's away, days off included. There are no weekly rates, and one currency.

## Rules that must always hold
1. One item fills only one need at a show, and only a need that accepts it.
2. A flexible need gives up an item when another need has no alternative and both can then be met.
3. A gap stays open until a venue or a rental firm has confirmed it, and opens again if they withdraw.
4. An order covers every gap that some firm can fill, and we never order twice for the same gap.
5. We keep gear across shows only when that costs no more than renting it for single nights.
6. Only a venue speaks for its shows, and only a firm for its lines. Neither sees a rival's replies
   or prices, and nobody sees another tour.
7. A line starts unanswered, and is never deleted. Its firm can lower an answer but not raise it, and
   a canceled line is never confirmed or revived, since those units may have been ordered elsewhere.

## Other rules
- Nothing is mailed. Venues and firms read the list and their orders with their own tokens.
- A token works for one tour. A party's role never changes.
- Models are matched by name, ignoring case and spaces at either end. "SM 58" isn't "SM58".
- A list can't repeat a label, name a model twice in one need, or have one model under two kinds.
- A need's units can be filled by a mix of the models that it accepts.
- A new list keeps the offers and orders. Those for models that it doesn't name are ignored.
- A tour has one show a day. To move one, remove it, which drops its offers, and book it again.
- A rental line serves every show from its first day to its last, even one that's booked later.
- A line is never canceled for being surplus. The engineer sees it as spare, and decides.
- A plan leaves out a show once its date has ended in every time zone. The gaps still list it.
- A plan counts unanswered lines as coming. It keeps gear when that costs the same as returning it,
  and rents a need's preferred model when an alternative costs the same.
- An order is refused with `plan_changed` if its total isn't the plan's, or if the list, a show, an
  offer, a rate or a line changes while it's being placed. A line keeps the price it was ordered at.
- An order's total leaves out canceled lines, and units that the firm has refused.
- A firm that confirms less than a whole line isn't asked for that model on that line's dates again,
  unless the engineer cancels the line.
- Shutting a party out leaves its offers and confirmations standing. A firm's unanswered lines are
  canceled, and its rates aren't used until it has a token again.
- A tour can have 100 needs, 300 shows, 500 venues, 25 parties in each other role and 50,000 lines,
  counting parties that are shut out and lines that are canceled. The admin can add more engineers.
- A need can have 999 units and 7 alternatives, a show 9,999 units each of 500 models, and a firm
  800 rates of up to 10,000,000 cents. A name has up to 100 characters, and a request 512 KiB.
