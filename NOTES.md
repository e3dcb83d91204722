# Notes

## Rules that must always hold
1. The diverter never sends the tank more power than the solar surplus.
2. Only one element runs at a time.
3. A high-temperature cycle that's due is never skipped or put off, whatever power costs, even on an away day. After the warm-up's first, one that ends late only puts the next one back if its hold is the timer's own.
4. A day is reported overdue just when it has had no full hold within the last `every_days`, and its cycle didn't end within 12 hours of falling due. Those 12 hours never change when an element runs or what an option costs.
5. Every shower is counted exactly once, as comfortable or as too cool.
6. No heat comes from nowhere: the electricity used equals the heat delivered, lost and stored.
7. An option's cost is exactly what it adds to the power bill, including the feed-in credit that it gives up.
8. On an away day, no use of hot water starts, and no timer or diverter heats the tank.
9. The same readings give the same report, in any unit, date form or clock, and whether a missing day is blank or nothing but zeros. The one exception is that energy readings are refused if their interval changes.
10. Filling never changes a real reading. Each filled one is a copy of a real one, and is counted in the note.
11. No payback is shown if more than a tenth of the readings were filled.
12. No named column is ignored in silence by a report that has no heater column.

## Other rules
These are the ones that neither SPEC.md nor README.md gives.

### Heating
- If several things call for heat, a forced cycle goes first, then the top element in its hours, the bottom element in its hours, the diverter on the top element, and last the diverter on the bottom one. One that stops partway through a minute leaves the rest of it to the next.
- An element in its hours runs at full power. On the house's supply, it uses any solar surplus before the grid.
- A forced cycle uses an option's controlled load during `bottom_hours`, even on an away day. Outside those hours, a cycle or a diverter runs on the house's supply.
- Thermostats go on opening and closing through an away day, so a timer may heat from the midnight that ends a trip.
- The warm-up runs on the last days of the readings, from a cold tank with a cycle due on its first day.

### The cycle
- A forced cycle bypasses the thermostat, and aims a degree above the cycle's temperature.
- If the water stays hot, the next hold starts as the last one ends.
- A hold on a due cycle's leftover heat counts as that cycle's hold does, from the latest `start` time unless it was the warm-up's first or the timer's own. If the water stays hot until another cycle is due, that cycle's hold is judged afresh, and any heat after it is its own leftover.
- For a timer's own hold, a cycle is due from its `start` through the hold's last minute, and the hours that are left start with the next minute. Spans of `bottom_hours` that meet or overlap are unbroken, even across midnight, and they go by the clock on an away day too.

### Showers
- A shower belongs to the day on which it starts. Uses that overlap share the water, and `other_uses` are blended to the shower's temperature but aren't counted as showers.

### Prices and paybacks
- A tariff period's `days` are those of the minute itself, so weekdays 22:00-07:00 covers early Monday and not early Saturday.
- Where tariff periods overlap, the last one that gives a price wins. Solar power above the export limit is free.
- Costs leave out fixed daily charges. A payback ignores interest and changes in prices.
- Each option's payback is set against every option that's cheaper to install. In a tie, the later in the file is the upgrade.
- A payback needs readings that cover at least a week and at least one cycle's `every_days`, but not whole weeks or cycles. Savings are scaled to 365 days, with a note if the seasons aren't covered evenly or the readings are more than 5 minutes apart. Up to 30 days over whole years count as even.
- A house with one option has no payback table, so it gets no line about too few days or readings.

### The report
- Backup heating is reported as all heating from the grid, and the part of it that forced cycles used.
- A day counts as forcing a cycle even if solar power covered all of it.
- The notes under the heading come in this order: filled readings, away days, ignored columns and the export limit. `--day` has only the first.
- A reading is set against the export limit once its powers are rounded, raised to 0 and have the heater taken off. Exactly 50 W to either side is still at the limit. A limit of 0 is a limit too, and a house that imports over 50 W isn't at it.

### The readings
- No power may be over 1,000 kW, in any unit. `house` and `heater` are each rounded, and raised to 0, before one is taken off the other.
- Half a watt rounds as its value in kW does as a float, in every unit. So a few halves go down, as 0.5005 kW and 500.5 W do to 500 W.
- A column called just `heater` is refused even beside one that has a unit. A column whose name is all spaces has no name, so it isn't counted as ignored.
- Every row is checked, even one that has a blank cell or is on a day that's left out. A blank time is refused. The interval, and any change of it, go by the steps between all rows, in standard time.
- Only one mistake is reported. A time that can't be read, doesn't exist or is out of order comes first, then an interval that doesn't divide an hour, and then the first change of interval. Other mistakes come in the order of their rows, and a row's time comes before its powers.
- A date that's day first has a year of four digits. The house file and `--day` don't take that form, or an hour of one digit.
- Without `--daylight-saving`, a file shows October's jump when one row ends at 02:00 and the next starts at 03:00. A longer or shorter gap there, or blank rows, are filled.
- A row with a blank power is no reading, so a power in its other cells doesn't keep a day of zeros real.
- Days of zeros before the first real reading or after the last are left out, as blank ones are. After that, only one day is left out at each end. A gap is measured within the remaining days, and runs across midnight.

### The house file
- It's refused if it has an unknown field, a thermostat below its element, `top_hours` with no top element, or a controlled load with no `bottom_hours`.
