# Notes

## Open questions
- **What if no comma falls between two stray quotes?** Rule 12 says that they never hide a row, but a quoted cell may have several lines if it has no comma. So a row that's written with semicolons, tabs or spaces can still vanish, as when `2027-06-02,0,8,"` is followed by `2027-06-03;0;8;"`. Two rows that both lack cells can also be read as one, if a quote ends the first and begins the second. Neither can be told from a note of two lines, so the program keeps to the simple rule and accepts them. Should every line break in a cell be refused, which would close the gap?

## Rules that must always hold
1. Water is never invented or lost. Rain, irrigation, use, drainage and newly reached soil explain every change in storage, exactly, for each day and for the season. The soil only brings the water that my figures say it had.
2. The root zone never holds less than nothing or more than its capacity, and only a full one drains.
3. My record and bookings are never changed, and nothing is scheduled before today.
4. My crop is watered in time. Among the schedules that my equipment can run and that keep my record and bookings, none leaves any day less short, or misses the end moisture by less.
5. Every day that falls short is named in the report, and no other.
6. I'm never told to apply more in a day than my equipment can. Only my record may have more.
7. I'm never told to waste water. None of those schedules does as well with less.
8. If I follow the plan, record it, and rerun with a later `--today` and nothing else changed, every day's figures stay the same.
9. Every watering that the schedule chooses is a whole number of my steps. So those are the only amounts that my equipment can run, in rules 4 and 7. My record and bookings needn't be whole steps.
10. Without `--irrigation-step`, or with a step of 0.01, every schedule is as it was before there were steps.
11. Weather with an `irrigation_mm` column is never planned unless I say which day is today.
12. Stray quotes never hide a row, whatever else is wrong with that row. Every row is read, or the file is refused.

## Other rules
- The equipment is two figures: the most that it can put into the soil in a day, and its step. The smallest run is one step, and nothing is lost on the way.
- A step above `--max-irrigation` isn't refused. The schedule then chooses no watering, and names the days that fall short.
- A booking may be as large as `--max-irrigation`, even where whole steps can't reach that.
- A whole step is applied even to save 0.01 mm of a shortfall or of the end moisture, and even if the rest of it drains.
- If one watering can see out the season, it isn't split in two, even where part of its last step drains.
- A booked day is never topped up, even if it falls short and the equipment could do more. The headline still says that the equipment can't keep up.
- The end moisture is missed by what the last day's store lacks of it, even where the usual limit is higher. Use that went unmet doesn't add to that.
- Weather that begins after the first root date starts from the depth that the roots have by then. All of that depth is at `--start-moisture`, so the first day has no newly reached soil.
- Deep soil keeps its moisture all season. Drainage doesn't wet it.
- A root depth of 0 is allowed. That tank holds nothing, so only the same day's rain and irrigation can meet the crop's use.
- The limit and the capacity only apply at the end of a day. So a watering can be more than the root zone holds, by up to that day's use and part of a step, and a season that starts past the limit isn't short if its first day makes that up.
- Crop use doesn't slow under stress. The crop takes the given amount until the tank is empty, and "Crop use" in the report is what it really took.
- Use that went unmet counts in that day's shortfall, but isn't owed on later days.
- Files are UTF-8, with commas. Blank lines and spaces around a cell are ignored, and an empty cell is refused, not read as 0, except in `irrigation_mm`. A line of only spaces is blank, but a row of empty cells isn't.
- In a quoted cell, a carriage return by itself counts as a line break.
- Two columns can't have the same name, even if neither is used. Any number may have no name.
- A root depth of 1.0 is read as 1 mm, though 0.3 and 1.2 are refused.
- If an option is given twice, the last one counts.
- Only the first mistake in the input is reported, and then no schedule is printed.
