# Notes

## Open questions
SPEC.md leaves these open. Each has the answer that the program gives today.

- **Does demand pass along a chain?** Yes. If fresh milk's substitute is powder, and powder's is
  condensed milk, then fresh milk's demand skips the empty powder and goes to condensed milk, at the
  product of the ratios. Stopping at the powder would hide the run on condensed milk.
- **Is an unexplained loss use?** Yes, it's taken to be use that nobody wrote down. A surplus at a
  count is never taken off use, since it may be a delivery that nobody wrote down.
- **Is spoilage use?** No, and future spoilage isn't projected. A perishable item may run out sooner
  than the report says.
- **When was an item unavailable?** On any day when the books and the next count allow that its
  shelf was empty for a moment. What was used on such a day can raise the estimate, but not lower it.
- **Whose days?** Days are UTC days.

## Rules that must always hold
1. Between two counts, opening stock plus receipts, minus issues, spoilage and the unexplained
   difference, is the closing stock exactly.
2. Spreading a loss over days neither adds to it nor drops any of it.
3. Days when an item was unavailable never lower its estimated demand.
4. Demand passes only to substitutes that still have stock, and takes no more than they have.
5. No shortage is hidden: all projected demand is met from stock, met by a substitute, or reported
   as unmet.
6. An entry that was acknowledged is never lost or rewritten, and a retry with the same idempotency
   key doesn't post it twice.
7. The station never has fewer than no people, on any day past or planned.
