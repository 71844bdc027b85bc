# Notes

## Rules that must always hold
1. One item fills only one need at a show, and only a need that accepts it.
2. A flexible need gives up an item when another need has no alternative and both can then be met.
3. A gap stays open until a venue or a rental firm has confirmed it, and opens again if they withdraw.
4. An order covers every gap that some firm can fill, and we never order twice for the same gap.
   Each unit in it is needed at some show.
5. We keep gear across shows only when that costs no more than renting it for single nights.
6. Only a venue speaks for its shows, and only a firm for its lines. Neither sees a rival's replies
   or prices, and nobody sees another tour.
7. A line starts unanswered, and is never deleted. Its firm can lower an answer but not raise it, and
   a canceled line is never confirmed or revived, since those units may have been ordered elsewhere.
8. Once an engineer is shut out, no token that they issued works, apart from those from before
   issuers were recorded.
9. We never order twice for one gap, at a price that's no longer the firm's, or from a firm without a
   token, however requests race.
10. A plan never pays to start or end a unit's rental at a show that can do without it.
11. Giving gear back never raises any show's `missing` or `not_yet_ordered`, however requests race.
12. A unit or a day that's given back is never counted, charged or confirmed on that line again.
13. Right after the whole surplus is given back, none is left.
14. A move changes no line, and no order's total.
15. A move that's refused changes nothing.
16. A tour never has two shows on one day, however requests race.
17. Needs that share no model never cost more together than apart.
18. No new line includes a day for which its firm has refused that model.
19. Neither another tour's writes nor a repeated answer makes a release fail.
20. A show that leaves a venue and returns doesn't get its reply back.

## Other rules
- Nothing is mailed. Venues and firms read the list and their orders with their own tokens.
- A token works for one tour. A party's role never changes.
- An engineer who's shut out can't be given a token again. The admin appoints them anew.
- A list can't repeat a label, name a model twice in one need, or have one model under two kinds.
- A need's units can be filled by a mix of the models that it accepts.
- When two needs want an item and only one can be met, the one that's earlier in the list keeps it.
- A venue's offer is its confirmation. For the same model, a later part of a reply replaces the number.
- For each unit, a firm charges handling each time it goes out, and a price for each calendar day that
  it's away, days off included. There are no weekly rates, and one currency.
- A new list keeps the offers and orders. Those for models that it doesn't name fill no need.
- A show that's moved keeps its id, and its offers if it stays at its venue. Moving it to another
  venue drops its offers, as removing it does.
- A move's date and venue are checked as when booking, so neither can be null, and the date may be
  past. A tour that's full can still move a show.
- For an order or a release that's being saved, a move is a change to a show, even if it's then moved
  back. Sending the values that a show already has isn't a move.
- A rented unit serves every show from its first day to its last, even one that's booked or moved
  there later. It doesn't follow a show that moves away.
- A line isn't extended. A gap that's found later, next to one, gets a new line and pays handling again.
- Orders and lines are each numbered in one sequence for the whole service, so a firm can tell from its
  ids how many went to others. That's within rule 6, as is learning which lines it won.
- Nothing is given back until the engineer asks, and then the firm needn't agree.
- The surplus takes the units of uncanceled lines one at a time: the confirmed ones, or all of an
  unanswered line. The one with the fewest days goes first, then the dearest, then the newest line's,
  by their days and prices as they now stand. Each counts what the earlier ones gave back.
  - A show needs a unit if, without it, its `missing` or `not_yet_ordered` would rise.
  - A unit that no show needs is released, and costs nothing, whatever its model or its firm's token.
  - Any other runs from the first show that needs it to the last, at the rate it was ordered at. It's
    never sent back in between, since rule 5 is applied when gear is ordered.
  - Once a unit's first day has come, it keeps that day, even if its firm hasn't answered, and isn't
    cut to end before today. Today is the earliest date in any time zone.
  - A change that saves nothing isn't made, so a unit that's free is never released.
- A release is refused with `surplus_changed` if its saving isn't the one given, or a picked line has
  no surplus, or the list, a show or a line changes before it's saved. An offer counts as arriving
  just after the release, and so does the end of a date.
- `line_ids` may repeat a line. An empty list picks none, and an unknown line has no surplus.
- A line keeps its dates and `unit_cents` as ordered. A released unit lowers its `quantity`, and its
  `confirmed` if it's answered. A firm answers for what's left, and a short or lowered answer keeps
  the longest units.
- A plan leaves out a show once its date has ended in every time zone. The gaps still list it.
- A plan gives a venue's items first to the needs that can't be rented, and then to those that are
  dearest to rent that night, from the firms that haven't refused it.
- A plan needn't send back early a unit that has no daily price, since that saves nothing.
- A plan counts unanswered lines as coming. It keeps gear when that costs the same as returning it to
  that firm, but a tie between two firms needn't keep the gear. It rents a need's preferred model when
  an alternative costs the same.
- `cheapest` isn't always the least possible. These are its known limits:
  - A need rents one model a night, chosen for its first unit. For gaps of 1, 11 and 1 on three days,
    at $10 a day or $15 and $1 a day, the plan is $130, and mixing the two would be $118.
  - Refusals can make overlapping hires cheaper. For gaps of 1, 2 and 1, from two firms at a flat $10
    that have refused the first and the last night, the plan is $30, and $20 would do.
  - A venue's item goes to the need that's dearest for that night alone.
  - It can miss an alternative that two needs could share on different nights. If one lacks A or Z on
    April 1 and another B or Z on April 2, it rents A and B when each is a cent cheaper than Z.
- The engineer agrees to a total, and not to the lines. If the plan has moved to another firm at the
  same price since they looked, that's what is ordered.
- An order is refused with `plan_changed` if its total isn't that of the plan worked out for it. After
  that, it's only if, before it's saved, the list, a show or a line changes, a rate that it orders
  changes or goes, or a firm that it orders from loses its token. Any offer or other rate counts as
  arriving just after the order, and so does the end of a show's date.
- A line keeps the price it was ordered at.
- An order's total leaves out canceled lines, units that the firm has refused, and what's given back.
- A firm that confirms less than a whole line isn't asked for that model on that line's ordered dates
  again, with or without a show, unless the engineer cancels the line. It can still get separate lines
  on either side. Giving back neither counts as a refusal nor ends one.
- A party that loses its token keeps its offers and confirmations. A firm's rates aren't used until
  it has a token again. Its unanswered lines are canceled only when the firm itself is shut out.
- A tour can have 100 needs, 300 shows, 500 venues, 25 managers, 25 firms and 50,000 lines, counting
  parties that are shut out and lines that are canceled. The admin can add any number of engineers.
- A need can have 999 units and 7 alternatives, a show 9,999 units each of 500 models, and a firm
  800 rates of up to 10,000,000 cents. A name has up to 100 characters, and a request 512 KiB.
