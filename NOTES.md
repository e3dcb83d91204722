# Notes

## Open questions about the spec
- **What counts as a high-temperature cycle?** The spec leaves it to the user, so the house file gives the temperature, the minutes and the days between cycles. We take it to cover all the water from the bottom element up, since no element can heat the water below that. Heat from the sun or a timer counts too.
- **What if a cycle can't finish on its day,** because the element is too weak or it starts too late? It keeps running until it finishes, and the report warns that it was overdue.
- **What is backup heating?** We report all heating from the grid, and the part of it that forced cycles used.
- **When is a shower too cool?** When its water is below the house's `too_cool_below` during any one of its minutes.

## Rules that must always hold
1. The diverter never sends the tank more power than the solar surplus.
2. Only one element runs at a time.
3. A high-temperature cycle that's due is never skipped or put off, whatever power costs.
4. Every shower is counted exactly once, as comfortable or as too cool.
5. No heat comes from nowhere: the electricity used equals the heat delivered, lost and stored.
6. An option's cost is exactly what it adds to the power bill, including the feed-in credit that it gives up.
