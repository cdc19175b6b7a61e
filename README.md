# rootzone
rootzone is a terminal command that tells a grower when to irrigate and how much. You give it figures for your soil, the depth of the roots over the season, and each day's rain and crop use. It treats the soil that the roots reach as a tank, and schedules water before that gets too dry. If your equipment can't keep up, it names the days that fall short.

## Running it
From the project's folder, build the program and run it on the sample files:

    stet build
    tmp/main sample/roots.csv sample/weather.csv --soil-holds 130 --start-moisture 100 \
      --deep-moisture 70 --allowable-depletion 45 --max-irrigation 5

This sample has a hot spell that 5 mm a day can't match. The schedule starts early to meet it with full soil, and reports what's still missing:

    2027-07-01 to 2027-07-12: irrigate on 8 days.
    The equipment can't keep up: 3 days fall short.

    Irrigate on    mm
    2027-07-02   5.00
    2027-07-03   4.39
    2027-07-04   5.00
    2027-07-05   5.00
    2027-07-06   5.00
    2027-07-07   5.00
    2027-07-08   5.00
    2027-07-09   5.00

    Falls short on  by mm
    2027-07-07       0.90
    2027-07-08       5.31
    2027-07-09       6.51

    Water balance             mm
      Stored at the start  32.50
    + Rain                 34.50
    + Irrigation           39.39
    + Newly reached soil    4.55
    - Crop use             75.50
    - Drainage              5.43
    = Stored at the end    30.01

Add `--daily` to print the ledger instead of the report. That's a CSV table with each day's water balance.

The exit code is 0 if no day from today on falls short, 1 if any does, 2 for bad input and 3 if the output couldn't be written. If its reader goes away, as after `| head`, it ends quietly with 141. `--help` lists the options and exits with 0, or with the same 3 or 141.

## What you supply
| Option | Meaning |
|-|-|
| `--soil-holds` | Millimeters of usable water that a meter of soil can hold, as a whole number from 1 to 1000 |
| `--start-moisture` | How full the root zone is when the first day begins |
| `--deep-moisture` | How full the soil below the roots is |
| `--allowable-depletion` | The share that can be spent before the crop suffers |
| `--max-irrigation` | The most millimeters that the equipment can put into the soil in a day. Use 0 for a rain-fed field |
| `--irrigation-step` | Optional. The equipment can only be set to whole multiples of this many millimeters, or of 0.01 if it's left out. It can't be 0 |
| `--today` | The first day that can still be planned, which has to be one of the weather's dates. Give it if the weather has `irrigation_mm`, and not otherwise. Without the two, the whole season is planned |
| `--end-moisture` | Optional. How full the root zone should be when the last day ends, or 0 if it's left out. It never lowers the usual limit |

The four shares are whole percentages of capacity, so write 50 and not 0.5. Water is in millimeters, with at most two decimals. No figure can be negative or above a billion.

The two files are CSV, like those in sample/. Columns can be in any order, and others are ignored.
- **Roots** has `date` and `root_depth_mm`, in whole millimeters. Dates advance and depths never shrink. Roots grow evenly between the dates, and stop after the last. The first date can't be later than the weather's.
- **Weather** has `date`, `rain_mm` and `use_mm`, the crop's use. It has one row for every day of the season, in order. It may also have `irrigation_mm`, where a filled cell is exactly what that day gets, even if it drains or isn't whole steps:

| `irrigation_mm` | Before today: the record | From today on |
|-|-|-|
| Empty | None was applied | Left to the schedule |
| 0 | None was applied | A day off |
| An amount | What was applied, which may exceed `--max-irrigation` | A booking, which is refused if it exceeds `--max-irrigation` |

**`--today` and `irrigation_mm` go together.** The file can't show whether it holds a record or bookings, so each is refused without the other, even if every cell of the column is empty. To plan the whole season around bookings, give the weather's first day.

**A quoted cell may hold commas or line breaks, but not both,** in either file and in the header too. Two stray quotes, such as ditto marks, make one cell of the rows between them, and this is how they're caught. It also refuses an honest note of two lines with a comma in it, so put that on one line.

## Replanning in mid-season
Add an `irrigation_mm` column to the weather, and say which day is today. In sample/replan.csv, 20 mm was applied on 5 July, a fertilizer run of 3 mm is booked for the 9th, and the 10th and 11th are days off:

    date,rain_mm,use_mm,irrigation_mm
    2027-07-01,0,3.8,
    2027-07-02,0,4.1,
    2027-07-03,0,4.6,
    2027-07-04,0,5.4,
    2027-07-05,0,5.2,20
    2027-07-06,0,4.8,
    2027-07-07,0,5.1,
    2027-07-08,0,5.5,
    2027-07-09,0,5.3,3
    2027-07-10,0,4.9,0
    2027-07-11,0,5.2,0
    2027-07-12,1.5,4.6,

The season goes on after this forecast, so ask for the root zone to be left 80% full:

    tmp/main sample/roots.csv sample/replan.csv --soil-holds 130 --start-moisture 100 \
      --deep-moisture 70 --allowable-depletion 45 --max-irrigation 8 \
      --today 2027-07-07 --end-moisture 80

The schedule waters ahead of the days off, and gets as near to 80% as it can:

    2027-07-07 to 2027-07-12: irrigate on 4 days.
    No day falls short.
    The last day ends 4.15 mm below the end moisture.

    Irrigate on    mm
    2027-07-07   8.00
    2027-07-08   8.00
    2027-07-09   3.00
    2027-07-12   8.00

    Irrigated on     mm
    2027-07-05    20.00

    Fell short on  by mm
    2027-07-04      2.99

    Water balance             mm
      Stored at the start  32.50
    + Rain                  1.50
    + Irrigation           47.00
    + Newly reached soil    4.55
    - Crop use             58.50
    - Drainage              0.00
    = Stored at the end    27.05

The first lines and the tables "Irrigate on" and "Falls short on" cover today onward, and include bookings. "Irrigated on" and "Fell short on" cover the days before. An empty table is left out. The water balance and `--daily` cover every day. This run exits with 0, since its only short day is past, and a missed end moisture isn't a short day. `--daily` doesn't mention that miss.

Next time, write in what you applied, bring the weather up to date and move `--today` on. Keep the earlier rows.

## Mistakes that the program can't see
Each of these gives a report that looks normal, with no warning.
- **Root dates in an earlier year** give full-grown roots from the first day, so the crop seems to have more water than it does.
- **Root depths in whole meters** are read as millimeters, so 1.0 is 1 mm. Depths such as 0.3 and 1.2 are refused.
- **A station's 999.9 for a missing reading** counts as rain, and fills the root zone. Look at the rain in the water balance.
- **Deleting earlier rows of weather** resets the soil to `--start-moisture`, which always describes the first row.
- **Pasting the ledger's `irrigation_mm` into the weather** turns each 0.00 from today on into a day off. Leave those cells empty.
- **A misspelled `irrigation_mm`** is ignored like any other column. `--today` is then refused, but if you leave that out as well, your record and bookings are lost.
- **A file that's cut short** is read as it stands, even if it ends inside its last number.
- **Two stray quotes with no comma between them** make a note of whatever they enclose, even if it was meant as a row, such as one written with semicolons.

## How a day goes
1. The roots grow, and the water in the soil that they reach joins the store.
2. Rain and irrigation come in.
3. The crop takes its use, or all that there is.
4. Whatever is over capacity drains away.

A day **falls short** if it ends with more than the allowable depletion, or if the crop couldn't get all of its use. The figure beside it is how much more water would have saved that day. A deficit carries over, so don't add those figures up.

Watering waits until another day's delay would cause a shortfall, or worsen one, on that day or later, or would leave the last day further below the end moisture. It then refills the root zone as far as the equipment can, leaving out what later rain, bookings, newly reached soil or the end of the season would make useless. **The weather is trusted to its last day,** and only the end moisture is kept for afterward, so run it again when the forecast changes.

Root depth rounds down to a millimeter, and capacity and its shares to 0.01 mm. Nothing else is rounded, apart from waterings in steps.

## Watering in steps
With `--irrigation-step`, each watering that the schedule chooses is a whole number of steps, and the days after it follow from what's really applied. The most in a day is the whole steps that fit in `--max-irrigation`, so a limit of 12 with a step of 5 is planned as 10.

A refill that falls between two steps goes to one of them:
- **Down,** if it's limited by the room in the root zone, that day or after later rain or bookings. The step above would partly drain, and that can cost a whole step later.
- **Up,** if it's just enough to see out the season, or to keep the crop within the limit until more water arrives. The step below wouldn't last, and would split one watering in two.
- **Up too,** if the step below would leave a day shorter, or the end moisture further off, or would need another watering by the day that the exact refill would have left the root zone full. Part of the step may then drain.

At 25 mm a day, the first sample asks for 16.99, 19.39 and 9.52 mm. With `--irrigation-step 5`, that becomes 15.00, 20.00 and 15.00.

## What's proved
You can rely on these rules for any figures that the program has read, if the weather comes true. "Other schedules" are those that your equipment could run, in your steps, and that keep your record and bookings.
- **Your crop is watered in time.** No other schedule leaves any day less short, or misses the end moisture by less.
- **Every short day is reported, and no other.** The report also lists every watering. It and the ledger have the schedule's own dates, waterings and shortfalls.
- **No water is wasted.** No other schedule does as well with less, and no watering that the schedule chose could have waited.
- **Your equipment can run the schedule.** Each watering that it chooses is whole steps, and no day from today on gets more than `--max-irrigation`.
- **Your record and bookings are applied exactly,** and nothing is scheduled before today. Weather with `irrigation_mm` is never planned without `--today`.
- **Water is never invented or lost.** Rain, irrigation, use, drainage and newly reached soil explain every change in storage, for each day and for the season. Each day ends between empty and full, and only a full root zone drains.
- **The tank follows your figures.** Its capacity and limit come from the root depth and the soil, rounded as above. Growing roots find what the deep soil held, to within 0.02 mm over the season.
- **Rounding stays within a step.** A chosen watering is less than a step from the unrounded refill, and less than a step drains that day. The last watering isn't split in two if one watering that day would do as well.
- **Replanning doesn't change the plan by itself.** If you follow it, record it up to a later `--today` and change nothing else, every day's figures stay the same.
- **The exit code matches the result.** With valid options, a run that finishes exits with 0, 1, 2 or 3 as described above, and prints no schedule if a file is refused.

`stet prove` checks the proofs, and `stet prove --list-claims` gives the exact wording of these rules and of some smaller ones.

## What's only tested
- **Reading the files and options is only tested.** That covers accepting good input, taking each value from the right column or option, ignoring spaces and catching stray quotes.
- **Turning the results into text is only tested.** That covers the wording, the layout and the CSV, and whether each line of the water balance and each of the ledger's other columns shows the figure that it names.
- **What lies outside the program's own code is only tested.** That covers its libraries, having enough memory, and noticing a full disk or a reader that goes away. The program stops if the CSV library can't write a row, which is checked at run time.

`stet test --scripts` runs the tests. They compare the whole report and ledger with a plain model on generated seasons, and compare small seasons with every possible schedule. They also try damaged files, and run the largest season, of 10,000 years, through the built program.
