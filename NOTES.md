# Notes

## Rules that must always hold
1. One item fills only one need at a show, and only a need that accepts it.
2. A flexible need gives up an item when another need has no alternative and both can then be met.
3. A gap stays open until a venue or a rental firm has confirmed it, and opens again if they withdraw.
4. An order covers every gap that some firm can fill.
5. We keep gear across shows only when that costs no more than renting it for single nights.
6. Only a venue speaks for its shows, and only a firm for its lines. Neither sees a rival's replies
   or prices, and nobody sees another tour.
7. A line starts unanswered, and is never deleted. Its firm can lower an answer but not raise it, and
   a canceled line is never confirmed or revived, since those units may have been ordered elsewhere.
8. Once an engineer is shut out, no token that they issued works, apart from those from before
   issuers were recorded.
9. We never order twice for one gap, at a price that's no longer the firm's, or from a firm without a
   token, however requests race.
10. Each unit in a plan is needed at some show, and we never pay to start or end its rental at a show
    that can do without it. One that has no daily price needn't be sent back early.
11. Giving gear back never raises any show's `missing` or `not_yet_ordered`, however requests race.
12. A unit or a day that's given back is never counted, charged or confirmed on that line again.
13. Right after the whole surplus is given back, none is left.
14. A move changes no line and no order's total, and one that's refused changes nothing.
15. A tour never has two shows on one day, however requests race.
16. Needs that share no model never cost more together than apart.
17. No new line includes a day for which its firm has refused that model, with or without a show.
18. Neither another tour's writes nor a repeated answer makes a release fail.
19. A show that leaves a venue and returns doesn't get its reply back.

## Other rules
### Parties
- Nothing is mailed. Venues and firms read the list and their orders with their own tokens.
- A token works for one tour. A party's role never changes.
- An engineer who's shut out can't be given a token again. The admin appoints them anew.
- A party that loses its token keeps its offers and confirmations. A firm's unanswered lines are
  canceled only when the firm itself is shut out.

### The list and the offers
- A list can't repeat a label, name a model twice in one need, or have one model under two kinds.
- A need's units can be filled by a mix of the models that it accepts.
- A new list keeps the offers and orders. Those for models that it doesn't name fill no need.
- A venue's offer is its confirmation. For the same model, a later part of a reply replaces the number.
- Removing a show drops its offers.

### Plans and orders
- A plan leaves out a show once its date has ended in every time zone. The gaps still list it.
- A plan rents a need's preferred model when an alternative costs the same.
- The engineer agrees to a total, and not to the lines. If the plan has moved to another firm at the
  same price since they looked, that's what is ordered. Any other total gets `plan_changed`.
- After that, an order is refused with `plan_changed` only if, before it's saved, the list, a show or
  a line changes, a rate that it orders changes or goes, or a firm that it orders from loses its token.
- An offer, any other rate and the end of a date each count as arriving just after an order or a
  release that's being saved. A move counts as a change to a show, even if it's then moved back, but
  sending the values that a show already has isn't a move.
- A rented unit serves every show from its first day to its last, even one that's booked or moved
  there later.
- A line isn't extended. A gap that's found later, next to one, gets a new line and pays handling again.
- A firm that confirms less than a whole line has refused that model on the line's ordered dates,
  unless the engineer cancels the line. It can still get separate lines on either side. Giving back
  neither counts as a refusal nor ends one.
- An order's total leaves out canceled lines, and units that the firm has refused.
- Orders and lines are each numbered in one sequence for the whole service, so a firm can tell from its
  ids how many went to others. That's within rule 6, as is learning which lines it won.

### Which units are surplus
The surplus takes the units of uncanceled lines one at a time: the confirmed ones, or all of an
unanswered line. The one with the fewest days goes first, then the dearest, then the newest line's, by
their days and prices as they now stand. Each counts what the earlier ones gave back.
- A show needs a unit if, without it, its `missing` or `not_yet_ordered` would rise.
- A unit that no show needs is released, and costs nothing, whatever its model or its firm's token.
- Any other runs from the first show that needs it to the last, at the rate it was ordered at. It's
  never sent back in between, since rule 5 is applied when gear is ordered.
- Once a unit's first day has come, it keeps that day, even if its firm hasn't answered, and isn't cut
  to end before today.
- A change that saves nothing isn't made, so a unit that's free is never released.

### Sizes
- A tour can have 100 needs, 300 shows, 500 venues, 25 managers, 25 firms and 50,000 lines, counting
  parties that are shut out and lines that are canceled. The admin can add any number of engineers.
- A need can have 999 units and 7 alternatives, a show 9,999 units each of 500 models, and a firm
  800 rates of up to 10,000,000 cents. A name has up to 100 characters, and a request 512 KiB.
