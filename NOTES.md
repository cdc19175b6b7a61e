# Notes

## Rules that must always hold
These are in the grower's words.
1. Water is never invented or lost. Rain, irrigation, use, drainage and newly reached soil explain every change in storage, exactly, for each day and for the season. The soil only brings the water that my figures say it had.
2. The root zone never holds less than nothing or more than its capacity, and only a full one drains.
3. My record and bookings are never changed, and nothing is scheduled before today.
4. The schedule only chooses what my equipment can run: a whole number of my steps, and no more than it can apply in a day. My bookings have the same daily limit, but needn't be whole steps. My record may have any amount.
5. My crop is watered in time, and no water is wasted. Among the schedules that keep rules 3 and 4, none leaves any day less short or misses the end moisture by less, and none does as well with less water.
6. Every day that falls short is named in the report, and no other.
7. If I follow the plan, record it, and rerun with a later `--today` and nothing else changed, every day's figures stay the same.
8. Weather with an `irrigation_mm` column is never planned unless I say which day is today.
9. Stray quotes with a comma between them never hide a row, whatever else is wrong with that row: every row is read, or the file is refused. If no comma falls between the two quotes, what's there is taken for a note, which may have several lines, even if it was meant as a row.

## Other rules
- The equipment's smallest run is one step, and no water is lost on its way to the soil.
- A step above `--max-irrigation` isn't refused. The schedule then chooses no watering, and names the days that fall short.
- A whole step is applied even to save 0.01 mm of a shortfall or of the end moisture, and even if the rest of it drains.
- If a booked day falls short, the headline says that the equipment can't keep up, even if it could have done more that day.
- The end moisture is missed by what the last day's store lacks of it, even where the usual limit is higher. Use that went unmet doesn't add to that.
- Weather that begins after the first root date starts from the depth that the roots have by then. All of that depth is at `--start-moisture`, so the first day has no newly reached soil.
- Deep soil keeps its moisture all season. Drainage doesn't wet it.
- A root depth of 0 is allowed. That tank holds nothing, so only the same day's rain and irrigation can meet the crop's use.
- The limit and the capacity only apply at the end of a day. So a watering can be more than the root zone holds, by up to that day's use and part of a step, and a season that starts past the limit isn't short if its first day makes that up.
- "Crop use" in the report is what the crop really took. Use that went unmet counts in that day's shortfall, but isn't owed on later days.
- Files are UTF-8, with commas. Blank lines and spaces around a cell are ignored, and an empty cell is refused, not read as 0, except in `irrigation_mm`. A line of only spaces is blank, but a row of empty cells isn't.
- In a quoted cell, a carriage return by itself counts as a line break.
- Two columns can't have the same name, even if neither is used. Any number may have no name.
- If an option is given twice, the last one counts.
- Only the first mistake in the input is reported, and then no schedule is printed.
