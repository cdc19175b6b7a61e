# Notes

## Open questions
- **Can roots get shallower?** The spec only has them grow, and none of its five flows could account for the water in soil that they left. So a root depth that shrinks is refused.
- **What limits the equipment?** It's taken to be one figure: the most that it can put into the soil in a day, on any day. There are no rest days, smallest run or losses on the way.
- **How much should a watering be?** It refills the root zone, but stops short where later rain, newly reached soil or the season's end would leave the rest unused. So the weather is trusted to its last day, and a season may end with the soil at its limit.

## Rules that must always hold
1. Water is never invented or lost. Rain, irrigation, use, drainage and newly reached soil explain every change in storage, exactly, for each day and for the season. The soil only brings the water that my figures say it had.
2. The root zone never holds less than nothing or more than its capacity, and only a full one drains.
3. My crop is watered in time. If any schedule that my equipment can run would keep a day within the allowable depletion, this one does.
4. Every day that falls short is named in the report, and no other.
5. I'm never told to apply more in a day than my equipment can.
6. I'm never told to waste water. No schedule that protects the crop as well uses less.

## Other rules
- Weather that begins after the first root date starts from the depth that the roots have by then. All of that depth is at `--start-moisture`, so the first day has no newly reached soil.
- Deep soil keeps its moisture all season. Drainage doesn't wet it.
- A root depth of 0 is allowed. That tank holds nothing, so only the same day's rain and irrigation can meet the crop's use.
- The limit and the capacity only apply at the end of a day. So a watering can be more than the root zone holds, by up to that day's use, and a season that starts past the limit isn't short if its first day makes that up.
- Crop use doesn't slow under stress. The crop takes the given amount until the tank is empty, and "Crop use" in the report is what it really took.
- Use that went unmet counts in that day's shortfall, but isn't owed on later days.
- Files are UTF-8, with commas. Blank lines and spaces around a cell are ignored, and an empty cell is refused, not read as 0. A line of only spaces is blank, but a row of empty cells isn't.
- A quoted cell may have several lines, unless one looks like a row: it has a comma, and a part that begins with a date. That's refused, since two stray quotes, such as ditto marks, would hide the rows between them.
- Two columns can't have the same name, even if neither is used. Any number may have no name.
- A root depth of 1.0 is read as 1 mm, though 0.3 and 1.2 are refused.
- If an option is given twice, the last one counts.
- Only the first mistake in the input is reported, and then no schedule is printed.
