# Notes

## Open questions about the spec
1. Should a report warn when a night timer has a cycle forced on most days? The rule for a timer's own hold doesn't catch every such timer, and README.md has a house where one day away still adds $237 to the year. Today, only "Days forcing a cycle" shows it.

## Rules that must always hold
1. The diverter never sends the tank more power than the solar surplus.
2. Only one element runs at a time.
3. A high-temperature cycle that's due is never skipped or put off, whatever power costs, even on an away day. Each day has had a full hold within the last `every_days`, or its cycle ended within 12 hours of falling due, or it's reported overdue.
4. Every shower is counted exactly once, as comfortable or as too cool.
5. No heat comes from nowhere: the electricity used equals the heat delivered, lost and stored.
6. An option's cost is exactly what it adds to the power bill, including the feed-in credit that it gives up.
7. A cycle that ends within 12 hours of falling due never brings a warning or takes away a payback.
8. Forgiving a late cycle never changes when an element runs or what an option costs.
9. Filling never changes a real reading. Each filled one is a copy of a real one, and is counted in the note.
10. The same readings give the same report, in any unit, date form or clock. The one exception is that energy readings are refused if their interval changes.
11. No payback is shown if more than a tenth of the readings were filled.
12. On an away day, no use of hot water starts, and no timer or diverter heats the tank.
13. A house with no away day in its readings gets the same figures as one with no trips.
14. No named column is ignored in silence by a report that has no heater column.
15. After the warm-up's first, a due cycle only puts the next one back if its hold is the timer's own.
16. A day of nothing but zeros gives the same report as that day left blank.

## Other rules
- If several things call for heat, a forced cycle goes first, then the top element in its hours, the bottom element in its hours, the diverter on the top element, and last the diverter on the bottom one. One that stops partway through a minute leaves the rest of it to the next.
- A thermostat opens when the water reaches its setting, and stays open until it has cooled by its deadband.
- An element in its hours runs at full power, and uses any solar surplus before the grid.
- A controlled load feeds only the bottom element, only in `bottom_hours`, and can't use solar power. Outside those hours, a cycle or a diverter runs on the house's supply.
- The house file gives a cycle's temperature, minutes and days. It covers all the water from the bottom element up, and heat from the sun or a timer counts too.
- A cycle that can't finish on its day keeps running until it finishes.
- A forced cycle bypasses the thermostat, and aims a degree above the cycle's temperature. A hold that's broken starts again.
- Cycles are spaced in calendar days, not 24-hour spans, from the day on which the last hold ended. But a due cycle that runs past midnight, or whose heat lasts past it, counts from the latest `start` time, so it doesn't put the next one back. The warm-up's first cycle is left out of that, and so is a hold that's the timer's own.
- For a timer's own hold, a cycle is due from its `start` through the hold's last minute, and the hours that are left start with the next minute. Spans of `bottom_hours` that meet or overlap are unbroken, even across midnight, and they go by the clock on an away day too.
- If the water stays hot until another cycle is due, that cycle's hold is judged afresh, and any heat after it is its own leftover.
- A hold is judged by the water at the end of each minute, and the next one starts as it ends.
- A cycle that falls due at 22:00 is on time if its hold ends at 10:00 the next morning. One that ends at 10:01 or later, or never, is forgiven none of its overdue days. The 12 hours only ever forgive a day, so they change nothing for a `start` of 12:00 or earlier.
- A cycle that falls due on the last day of the readings is judged on the uncounted day after it.
- A day that's still overdue gives a warning, and withholds the payback of each pair that its option is in.
- Backup heating is reported as all heating from the grid, and the part of it that forced cycles used.
- A day counts as forcing a cycle even if solar power covered all of it.
- Each option first runs uncounted for 7 days, on the last days of the readings, from a cold tank with a cycle due on the first of them.
- A shower is too cool if its water is below the house's `too_cool_below` during any one of its minutes.
- A shower belongs to the day on which it starts. Uses that overlap share the water, and `other_uses` are blended to the shower's temperature but aren't counted as showers.
- A shower that would have started on an away day isn't counted at all.
- A cycle that's forced on an away day is priced as on any other, so in `bottom_hours` it uses a controlled load.
- Thermostats go on opening and closing through an away day, so a timer may heat from the midnight that ends a trip.
- An uncounted day is away if the day whose readings it borrows is, whatever its own date.
- A tariff period's `days` are those of the minute itself, so weekdays 22:00-07:00 covers early Monday and not early Saturday.
- Where tariff periods overlap, the last one that gives a price wins. Solar power above the export limit is free.
- Costs leave out fixed daily charges. A payback ignores interest and changes in prices.
- Each option's payback is set against every option that's cheaper to install. In a tie, the later in the file is the upgrade.
- A payback needs readings that cover at least a week and at least one cycle's `every_days`, but not whole weeks or cycles. Savings are scaled to 365 days, with a note if the seasons aren't covered evenly or the readings are more than 5 minutes apart.
- A house with one option has no payback table, so it gets no line about too few days or readings.
- No power may be over 1,000 kW, in any unit. `house` and `heater` are each rounded, and raised to 0, before one is taken off the other.
- Half a watt rounds as its value in kW does as a float, in every unit. So a few halves go down, as 0.5005 kW and 500.5 W do to 500 W.
- A column called just `heater` is refused, even beside one that has a unit.
- A column whose name is empty or all spaces isn't counted as ignored.
- Every row is checked, even one that has a blank cell or is on a day that's left out, and every row counts toward the interval. A blank time is refused. A mistake in a time is reported before one in a power.
- A change of interval is judged by the steps between all rows, in standard time. Only the first is named, and it's reported before a row that's between intervals.
- A date that's day first has a year of four digits. The house file and `--day` don't take that form, or an hour of one digit.
- Without `--daylight-saving`, October's hour is "exactly" skipped when one row ends at 02:00 and the next starts at 03:00. A longer or shorter gap there, or blank rows, are filled as usual.
- A row with a blank power is no reading, so a power in its other cells doesn't keep a day of zeros real.
- Days of zeros before the first real reading or after the last are left out, as blank ones are. After that, only one day is left out at each end. A gap is measured within the remaining days, and runs across midnight.
- The notes under the heading come in this order: filled readings, away days, ignored columns and the export limit. `--day` has only the first.
- A reading sits at the export limit if it's 50 W or less to either side, once its powers are rounded, raised to 0 and have the heater taken off. A limit of 0 is a limit too, and a house that imports over 50 W isn't at it.
- Each line of `--day` shows all the heating in its half hour.
- The house file is refused if it has an unknown field, a thermostat below its element, `top_hours` with no top element, or a controlled load with no `bottom_hours`.
