# rootzone
Tells a grower when to irrigate and how much. It tracks the water within reach of a crop's growing roots, day by day, and waters before the soil gets too dry. If the equipment can't keep up, it names the days that fall short.

## Running it
`stet build` writes the program to tmp/main.

    tmp/main sample/roots.csv sample/weather.csv --soil-holds 130 --start-moisture 100 \
      --deep-moisture 70 --allowable-depletion 45 --max-irrigation 5

This sample has a hot spell that 5 mm a day can't match. The schedule starts early to meet it with full soil, and reports what's still missing:

    2027-07-01 to 2027-07-12: irrigate on 8 days.
    The equipment can't keep up: 3 days fall short.

    Irrigate on    mm
    2027-07-02   5.00
    2027-07-03   4.39
    2027-07-04   5.00
    2027-07-05   5.00
    2027-07-06   5.00
    2027-07-07   5.00
    2027-07-08   5.00
    2027-07-09   5.00

    Falls short on  by mm
    2027-07-07       0.90
    2027-07-08       5.31
    2027-07-09       6.51

    Water balance             mm
      Stored at the start  32.50
    + Rain                 34.50
    + Irrigation           39.39
    + Newly reached soil    4.55
    - Crop use             75.50
    - Drainage              5.43
    = Stored at the end    30.01

Add `--daily` to get each day's water balance as CSV instead. The exit code is 0 if no day falls short, 1 if any does, 2 for bad input and 3 if the output couldn't be written. If its reader goes away, as after `| head`, it ends quietly with 141.

## What you supply
| Option | Meaning |
|-|-|
| `--soil-holds` | Millimeters of usable water that a meter of soil can hold, as a whole number from 1 to 1000 |
| `--start-moisture` | How full the root zone is when the first day begins |
| `--deep-moisture` | How full the soil below the roots is |
| `--allowable-depletion` | The share that can be spent before the crop suffers |
| `--max-irrigation` | The most millimeters that the equipment can put into the soil in a day. Use 0 for a rain-fed field |

The three shares are whole percentages of capacity, so write 50 and not 0.5. Water is in millimeters, with at most two decimals. No figure can be negative or above a billion.

The two files are CSV, like those in sample/. Columns can be in any order, and others are ignored.
- **Roots** has `date` and `root_depth_mm`, in whole millimeters. Dates advance and depths never shrink. Roots grow evenly between the dates, and stop after the last. The first date can't be later than the weather's.
- **Weather** has `date`, `rain_mm` and `use_mm`, the crop's use. It has one row for every day of the season, in order.

## How a day goes
1. The roots grow, and the water in the soil that they reach joins the store.
2. Rain and irrigation come in.
3. The crop takes its use, or all that there is.
4. Whatever is over capacity drains away.

A day **falls short** if it ends with more than the allowable depletion, or if the crop couldn't get all of its use. The figure beside it is how much more water would have saved that day. A deficit carries over, so don't add those figures up.

Watering waits until another day's delay would cause a shortfall, or worsen one, on that day or later. It then refills the root zone as far as the equipment can, leaving out what later rain, newly reached soil or the end of the season would make useless. **The weather is trusted to its last day,** and nothing is kept for afterward, so run it again when the forecast changes.

Root depth rounds down to a millimeter, and capacity and its shares to 0.01 mm. Nothing else is rounded.

## What's proved
**From your figures to each day:**
- Each option is used as the figure that it names. If a file is accepted, it was read to its end, and each row that the CSV library found in it is kept, in order, with the values that were decoded.
- Root depth is known from the first root date on. It meets each given depth, lies on the straight line between them, stays at the last, and never shrinks.
- The opening store, and each day's capacity, limit and newly reached soil, follow from that depth and the soil figures, rounded as above. Each day has the rain and use that were given for it.
- The books only take from the soil what it had. By any day, newly reached soil has brought the deep soil's moisture for the layer that the roots have grown through, to within 0.02 mm in all. With the opening store, that's never more than the root zone can hold.
- Once both files' rows are accepted, a season is only refused if it has no weather, or no root depth for its first day.

**The schedule,** whatever the days are like:
- Rain, irrigation, use, drainage and newly reached soil explain every change in storage exactly, for each day and in the season's totals.
- Each day ends between empty and full. Only a full root zone drains, and the crop only goes without when it's empty.
- A day's shortfall is exactly the extra water that would have saved it.
- No day gets more than the equipment can apply, and nothing drains on a day that's watered.
- No other schedule for that equipment leaves any day less short. So a day only falls short if nothing could have saved it.
- No schedule that does as well on every day uses less water.
- No watering could have waited. Keep the schedule up to a watering and skip that one, and that day or a later one is shorter, whatever you do afterward.
- After a watering that's below the equipment's limit, there isn't another until the root zone has been full.

**The output,** for a run that has valid options and finishes:
- What's printed is the report on that schedule, or its ledger with `--daily`, and nothing else.
- The report's tables are given every day that falls short and no other, and every watering, in order and with their amounts. The headline is given the counts of both.
- The ledger's writer is given a row for each day, in order, with that day's date, irrigation and shortfall.
- The water balance's lines add up by their signs, and so do the figures for each row of the ledger.
- The exit code is 1 if any day falls short and 0 if none does, unless the output couldn't be written. If a file is refused, it's 2 and nothing goes to standard output.

No index, sum or range check in the program's own code can fail.

## What's only tested
The proofs begin at the decoded options and rows, and end at the cells of each table. These lie outside them:
- Reading the command line and the files, splitting the files into rows and values, and wording a refusal. So it's only tested that a good file is accepted, that spaces change nothing, and that stray quotes can't hide a row.
- Wording the headline, laying out the tables, putting each total under its own label, and writing the ledger as CSV, with each figure in its own column.
- That the libraries for those jobs never crash, and that there's enough memory. The program stops if the CSV library can't write a row, which is checked at run time.

The whole report and ledger are compared with a plain model on generated seasons. Those have root dates from a day to three weeks apart, may begin after the first root date, and cross months, years and leap days. Small seasons are compared with every possible schedule. Generated files try notes, quotes, spaces and missing columns. The largest season, of 10,000 years, is run through the built program.
