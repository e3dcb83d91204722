# Notes

## Open questions about the spec
- **What counts as a high-temperature cycle?** The spec leaves it to the user, so the house file gives the temperature, the minutes and the days between cycles. We take it to cover all the water from the bottom element up, since no element can heat the water below that. Heat from the sun or a timer counts too.
- **What if a cycle can't finish on its day,** because the element is too weak or it starts too late? It keeps running until it finishes, and the report warns that it was overdue.
- **Should a cycle that ends after midnight count as the next day's?** We say no, so that none is skipped. But a daily cycle that starts at 22:00 can then stay ahead of a night timer for months, at the house's price. Counting it would be cheaper, and would leave 48 hours between holds. Either way, a late start gives overdue days and no payback. Should a few hours' lateness be forgiven?
- **Is `every_days` in calendar days or in 24-hour spans?** We use calendar days, so a daily hold early on Monday and late on Tuesday passes, though they're nearly 48 hours apart. Spans would be stricter, and would force more cycles.
- **Should short readings get a payback?** A week is enough for one, with a note. But 8 days can hold two weekly cycles, which cut the example diverter's yearly saving by 14% in a dull spell. We could ask for whole weeks and cycles, or a year.
- **What is backup heating?** We report all heating from the grid, and the part of it that forced cycles used.
- **When is a shower too cool?** When its water is below the house's `too_cool_below` during any one of its minutes.

## Rules that must always hold
1. The diverter never sends the tank more power than the solar surplus.
2. Only one element runs at a time.
3. A high-temperature cycle that's due is never skipped or put off, whatever power costs. Each day has had a full hold within the last `every_days`, or is reported overdue.
4. Every shower is counted exactly once, as comfortable or as too cool.
5. No heat comes from nowhere: the electricity used equals the heat delivered, lost and stored.
6. An option's cost is exactly what it adds to the power bill, including the feed-in credit that it gives up.

## Other rules
- If several things call for heat, a forced cycle goes first, then the top element in its hours, the bottom element in its hours, the diverter on the top element, and last the diverter on the bottom one. One that stops partway through a minute leaves the rest of it to the next.
- An element in its hours runs at full power, and uses any solar surplus before the grid.
- A controlled load feeds only the bottom element, only in `bottom_hours`, and can't use solar power. Outside those hours, a cycle or a diverter runs on the house's supply.
- A forced cycle bypasses the thermostat, and aims a degree above the cycle's temperature. A hold that's broken starts again.
- Cycles are spaced in calendar days, from the day on which the last hold ended. But a due cycle that runs past midnight, or whose heat lasts past it, counts from the latest `start` time, so it doesn't put the next one back. The warm-up's first cycle is left out of that.
- A hold is judged by the water at the end of each minute, and the next one starts as it ends.
- A day counts as forcing a cycle even if solar power covered all of it.
- Each option first runs uncounted for 7 days, on the last days of the readings, from a cold tank with a cycle due on the first of them.
- A shower belongs to the day on which it starts. Uses that overlap share the water, and `other_uses` are blended to the shower's temperature but aren't counted as showers.
- A tariff period's `days` are those of the minute itself, so weekdays 22:00-07:00 covers early Monday and not early Saturday.
- Where tariff periods overlap, the last one that gives a price wins. Solar power above the export limit is free.
- Costs leave out fixed daily charges. A payback ignores interest and changes in prices.
- Each option's payback is set against every option that's cheaper to install. In a tie, the later in the file is the upgrade.
- A payback needs readings that cover at least a week and at least one cycle's `every_days`. Savings are scaled to 365 days, with a note if the seasons aren't covered evenly or the readings are more than 5 minutes apart.
- The house file is refused if it has an unknown field, a thermostat below its element, `top_hours` with no top element, or a controlled load with no `bottom_hours`.
