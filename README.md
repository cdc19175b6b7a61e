# rootzone
Tells a grower when to irrigate and how much. It tracks the water within reach of a crop's growing roots, day by day, and waters before the soil gets too dry. If the equipment can't keep up, it names the days that fall short.

## Running it
`stet build` writes the program to tmp/main.

    tmp/main sample/roots.csv sample/weather.csv --soil-holds 130 --start-moisture 100 \
      --deep-moisture 70 --allowable-depletion 45 --max-irrigation 5

This sample has a hot spell that 5 mm a day can't match. The schedule starts early to meet it with full soil, and reports what's still missing:

    2027-07-01 to 2027-07-12: irrigate on 8 days.
    The equipment can't keep up: 3 days fall short.

    Irrigate on    mm
    2027-07-02   5.00
    2027-07-03   4.39
    2027-07-04   5.00
    2027-07-05   5.00
    2027-07-06   5.00
    2027-07-07   5.00
    2027-07-08   5.00
    2027-07-09   5.00

    Falls short on  by mm
    2027-07-07       0.90
    2027-07-08       5.31
    2027-07-09       6.51

    Water balance             mm
      Stored at the start  32.50
    + Rain                 34.50
    + Irrigation           39.39
    + Newly reached soil    4.55
    - Crop use             75.50
    - Drainage              5.43
    = Stored at the end    30.01

Add `--daily` to get each day's water balance as CSV instead. The exit code is 0 if no day from today on falls short, 1 if any does, 2 for bad input and 3 if the output couldn't be written. If its reader goes away, as after `| head`, it ends quietly with 141. `--help` lists the options and exits with 0, or with the same 3 or 141.

## Replanning in mid-season
Add an `irrigation_mm` column to the weather, and say which day is today. In sample/replan.csv, 20 mm was applied on 5 July, a fertilizer run of 3 mm is booked for the 9th, and the 10th and 11th are days off:

    date,rain_mm,use_mm,irrigation_mm
    2027-07-01,0,3.8,
    2027-07-02,0,4.1,
    2027-07-03,0,4.6,
    2027-07-04,0,5.4,
    2027-07-05,0,5.2,20
    2027-07-06,0,4.8,
    2027-07-07,0,5.1,
    2027-07-08,0,5.5,
    2027-07-09,0,5.3,3
    2027-07-10,0,4.9,0
    2027-07-11,0,5.2,0
    2027-07-12,1.5,4.6,

The season goes on after this forecast, so ask for the root zone to be left 80% full:

    tmp/main sample/roots.csv sample/replan.csv --soil-holds 130 --start-moisture 100 \
      --deep-moisture 70 --allowable-depletion 45 --max-irrigation 8 \
      --today 2027-07-07 --end-moisture 80

The schedule waters ahead of the days off, and gets as near to 80% as it can:

    2027-07-07 to 2027-07-12: irrigate on 4 days.
    No day falls short.
    The last day ends 4.15 mm below the end moisture.

    Irrigate on    mm
    2027-07-07   8.00
    2027-07-08   8.00
    2027-07-09   3.00
    2027-07-12   8.00

    Irrigated on     mm
    2027-07-05    20.00

    Fell short on  by mm
    2027-07-04      2.99

    Water balance             mm
      Stored at the start  32.50
    + Rain                  1.50
    + Irrigation           47.00
    + Newly reached soil    4.55
    - Crop use             58.50
    - Drainage              0.00
    = Stored at the end    27.05

The first lines and the tables "Irrigate on" and "Falls short on" cover today onward, and include bookings. "Irrigated on" and "Fell short on" cover the days before. An empty table is left out. The water balance and `--daily` cover every day. This run exits with 0, since its only short day is past, and a missed end moisture isn't a short day.

Next time, write in what you applied, bring the weather up to date and move `--today` on. Keep the earlier rows, since `--start-moisture` describes the first of them.

## What you supply
| Option | Meaning |
|-|-|
| `--soil-holds` | Millimeters of usable water that a meter of soil can hold, as a whole number from 1 to 1000 |
| `--start-moisture` | How full the root zone is when the first day begins |
| `--deep-moisture` | How full the soil below the roots is |
| `--allowable-depletion` | The share that can be spent before the crop suffers |
| `--max-irrigation` | The most millimeters that the equipment can put into the soil in a day. Use 0 for a rain-fed field |
| `--irrigation-step` | Optional. The equipment can only be set to whole multiples of this many millimeters, or of 0.01 if it's left out. It can't be 0 |
| `--today` | The first day that can still be planned, which has to be one of the weather's dates. Give it if the weather has `irrigation_mm`, and not otherwise. Without the two, the whole season is planned |
| `--end-moisture` | Optional. How full the root zone should be when the last day ends, or 0 if it's left out. It never lowers the usual limit |

The four shares are whole percentages of capacity, so write 50 and not 0.5. Water is in millimeters, with at most two decimals. No figure can be negative or above a billion.

The two files are CSV, like those in sample/. Columns can be in any order, and others are ignored.
- **Roots** has `date` and `root_depth_mm`, in whole millimeters. Dates advance and depths never shrink. Roots grow evenly between the dates, and stop after the last. The first date can't be later than the weather's.
- **Weather** has `date`, `rain_mm` and `use_mm`, the crop's use. It has one row for every day of the season, in order. It may also have `irrigation_mm`, where a filled cell is exactly what that day gets, even if it drains or isn't whole steps:

| `irrigation_mm` | Before today: the record | From today on |
|-|-|-|
| Empty | None was applied | Left to the schedule |
| 0 | None was applied | A day off |
| An amount | What was applied, which may exceed `--max-irrigation` | A booking, which is refused if it exceeds `--max-irrigation` |

**`--today` and `irrigation_mm` go together.** The file can't show whether it holds a record or bookings, so each is refused without the other, even if every cell of the column is empty. To plan the whole season around bookings, give the weather's first day.

A misspelled `irrigation_mm` is ignored like any other column, and `--today` is then refused. If you leave out `--today` as well, your record and bookings are lost without a word.

**A quoted cell may hold commas or line breaks, but not both,** in either file and in the header too. Two stray quotes, such as ditto marks, make one cell of the rows between them, and this is how they're caught. It also refuses an honest note of two lines with a comma in it, so put that on one line. If no comma falls between the two quotes, what's there is taken for a note, even if it was meant as a row, such as one written with semicolons.

## How a day goes
1. The roots grow, and the water in the soil that they reach joins the store.
2. Rain and irrigation come in.
3. The crop takes its use, or all that there is.
4. Whatever is over capacity drains away.

A day **falls short** if it ends with more than the allowable depletion, or if the crop couldn't get all of its use. The figure beside it is how much more water would have saved that day. A deficit carries over, so don't add those figures up.

Watering waits until another day's delay would cause a shortfall, or worsen one, on that day or later, or would leave the last day further below the end moisture. It then refills the root zone as far as the equipment can, leaving out what later rain, bookings, newly reached soil or the end of the season would make useless. **The weather is trusted to its last day,** and only the end moisture is kept for afterward, so run it again when the forecast changes.

Root depth rounds down to a millimeter, and capacity and its shares to 0.01 mm. Nothing else is rounded, apart from waterings in steps.

## Watering in steps
With `--irrigation-step`, each watering that the schedule chooses is a whole number of steps, and the days after it follow from what's really applied. The most in a day is the whole steps that fit in `--max-irrigation`, so a limit of 12 with a step of 5 is planned as 10.

A refill that falls between two steps goes to one of them:
- **Down,** if it's limited by the room in the root zone, that day or after later rain or bookings. The step above would partly drain, and that can cost a whole step later.
- **Up,** if it's just enough to see out the season, or to keep the crop within the limit until more water arrives. The step below wouldn't last, and would split one watering in two.
- **Up too,** if the step below would leave a day shorter, or the end moisture further off, or would need another watering by the day that the exact refill would have left the root zone full. Part of the step may then drain.

At 25 mm a day, the first sample asks for 16.99, 19.39 and 9.52 mm. With `--irrigation-step 5`, that becomes 15.00, 20.00 and 15.00.

## What's proved
**From your figures to each day:**
- Once an option has been read, it's used as the figure that it names. Once a row has been read, it's kept, in order and with its values, or the file is refused. Reading them is only tested.
- Without `--today`, no day is read from weather whose header has `irrigation_mm`, so none is planned. Reading the header is only tested.
- Root depth is known from the first root date on. It meets each given depth, lies on the straight line between them, stays at the last, and never shrinks.
- The opening store, the end moisture, and each day's capacity, limit and newly reached soil, follow from that depth and the soil figures, rounded as above. Each day has the rain, use and irrigation that were given for it, and an empty cell before today is no irrigation.
- Growing roots find only the water that the deep soil had, to within 0.02 mm over the whole season. That water and the opening store never add up to more than the root zone can hold.
- A season is refused if it has no weather, no root depth for its first day, a `--today` that isn't one of its dates or a booking above `--max-irrigation`. It's only tested that every other season is accepted.

**The schedule,** for any weather that you give it, if that weather comes true. "Other schedules" are those for the same equipment, in the same steps, that keep your record and bookings.
- Rain, irrigation, use, drainage and newly reached soil explain every change in storage exactly, for each day and in the season's totals.
- Each day ends between empty and full. Only a full root zone drains, and the crop only goes without when it's empty.
- A day's shortfall is exactly the extra water that would have saved it.
- Your record and bookings are applied exactly, and nothing is added to them or scheduled before today.
- No day from today on gets more than `--max-irrigation`.
- Every watering that the schedule chooses is a whole number of your steps, and is less than a step from the unrounded refill. Less than a step drains on that day.
- With a step of 0.01, no watering is rounded, and nothing drains on a day that the schedule chose to water.
- No other schedule leaves any day less short, or misses the end moisture by less. So a day only falls short if none of them could have saved it.
- No other schedule that does as well, on every day and at the end, uses less water.
- No watering that the schedule chose could have waited. If you skip it, that day or a later one is shorter, or the end moisture is missed by more, whatever you do afterward.
- Waterings aren't cut short and topped up later. Unless a watering is the most that the equipment can be set to, the schedule chooses no other until the root zone has been less than a step from full.
- The last watering isn't split in two. If one watering that day, with your bookings, could do as well for the rest of the season, the schedule chooses no later one.
- If you follow the plan, record it up to a later `--today` and change nothing else, every day's figures stay the same.

**The output,** for a run that has valid options and finishes. These rules cover the figures, and turning them into text is only tested.
- What's printed is the report on that schedule, or its ledger with `--daily`, and nothing else.
- The report lists every watering, and every day that falls short and no other. They're in order, with their amounts, and split at today.
- The figures for the headline are the numbers of waterings and short days from today on, and how far the last day ends below the end moisture.
- The ledger has a row for each day, in order, with that day's date, irrigation and shortfall.
- The water balance's lines add up by their signs, and so do the flows in each row of the ledger.
- The exit code is 1 if any day from today on falls short and 0 if none does, unless the output couldn't be written. If a file is refused, it's 2 and nothing goes to standard output.

If printing fails, even for the help, the exit code is 3. Help that was printed exits with 0. It's only tested that a full disk makes printing fail, and that a reader that goes away ends the program with 141.

No index, sum or range check in the program's own code can fail.

## What's only tested
- **Reading the files:** that a good file is accepted and read to its end, that each value comes from its own column, that spaces change nothing, that a cell with both a comma and a line break is refused, and that stray quotes with a comma between them can't hide a row, whatever else is wrong with it.
- **Reading the options:** that each is taken for the right one, that the step is 0.01 if it's left out, that a step of 0 is refused, and that `--today` is refused without the `irrigation_mm` column.
- **Writing the text:** the headline's dates and sentences, the wording of refusals and of the help, the layout of the tables, and the ledger's CSV.
- **The other printed figures:** that each line of the water balance, and each of the ledger's other columns, shows the figure that it names. That includes capacity, depletion and allowable depletion.
- **Crashes outside the program's own code:** that its libraries never crash, and that there's enough memory. The program stops if the CSV library can't write a row, which is checked at run time.

The whole report and ledger are compared with a plain model on generated seasons, with and without a record, bookings, an end moisture and a step. The model finds each watering by trying amounts, and generated plans are also followed, recorded and rerun. The seasons have root dates from a day to three weeks apart, may begin after the first root date, and cross months, years and leap days. Small seasons are compared with every possible schedule. Generated files try notes, quotes, damaged rows, spaces and missing columns. The largest season, of 10,000 years, is run through the built program, also as a replan and with the largest step.
