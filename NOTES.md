# Notes

## Open questions about the spec
- **Who gets an item when two needs want it and only one can be met?** The spec only covers the case
  where both can. The need that's earlier in the list keeps it, so the engineer sets the priorities.
- **Is a venue's offer already its confirmation?** It's taken to be, with no second step.
- **Does a later part of a reply add to an earlier one?** For the same model it replaces the number,
  so a part that's sent twice doesn't count twice.
- **How do firms charge?** For each unit, a handling fee each time it goes out, and a price for each
  calendar day that it's away, days off included. There are no weekly rates, and one currency.

## Rules that must always hold
1. One item fills only one need at a show, and only a need that accepts it.
2. A flexible need gives up an item when another need has no alternative and both can then be met.
3. A gap stays open until a venue or a rental firm has confirmed it, and opens again if they withdraw.
4. An order covers every gap that some firm can fill, and we never order twice for the same gap.
5. We keep gear across shows only when that costs no more than renting it for single nights.
6. Only a venue speaks for its shows, and only a firm for its lines. Neither sees a rival's replies
   or prices, and nobody sees another tour.
