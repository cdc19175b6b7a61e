# Reviews

## 2027-01-06, after `--irrigation-step`
**No bug found.**

Tried, through the built program:
- 6,000 random seasons with growing roots, a record, bookings, an end moisture and a step. The report, ledger and exit code matched a separate model, and each plan was followed, recorded and rerun without a change. About 3,600 small ones were compared with every possible schedule: none did as well with less water, or finished with one watering where the plan took two.
- About 130 odd files and options: line endings, encodings, stray quotes, notes that look like rows, odd numbers and dates, a file given twice over, and one cut short. Also a link, a pipe, a full disk, and the README's examples.
- Two million days with a root depth for each (under 3 s), and 200,000 columns (under 1 s).

### For the owner to decide
These follow README.md or NOTES.md, but could hurt a grower. Unless it says otherwise, each has roots of 200 mm and no rain, with `--soil-holds 100 --start-moisture 100 --deep-moisture 100 --allowable-depletion 50 --max-irrigation 10`. So the root zone holds 20 mm, and 10 may be spent.

1. **Forgetting `--today` in a replan counts on water that was never applied.** Take four days that use 8 mm each, with 5 mm recorded on the third. With `--today` on the fourth, that day is 7 mm short and the exit code is 1. Without it, the plan puts 10 mm on the second day, says "No day falls short" and exits with 0. Only the dates give it away.
2. **A whole step is applied to gain 0.01 mm.** With `--max-irrigation 25 --irrigation-step 25 --end-moisture 100`, one day that uses 0.01 mm gets 25 mm, and 24.99 drains. Should a small miss be allowed instead?
3. **A step above the daily limit turns watering off.** With `--irrigation-step 11`, three days of 8 mm get "no irrigation" and "The equipment can't keep up: 2 days fall short". Nothing says that the two options conflict. Should that be refused?
4. **Depths in whole meters are read as millimeters.** Root depths of 1.0 and 2.0 give about 8 mm of watering every day, and "No day falls short".
5. **Root dates in the wrong year are accepted.** Roots that grow from 100 to 1200 mm in 2026, with weather for June 2027, are 1200 mm deep from the first day. Three days of 8 mm then get no irrigation.
6. **A watering can be more than the root zone holds.** With 50 mm of roots, `--start-moisture 0 --max-irrigation 25` and a day of 8 mm, a tank of 5 mm gets 10.50 and nothing drains. Applied in one run, about half of that would drain.
7. **A small booking blocks the rest of its day.** A first day that uses 14 mm, with 1 mm booked, falls 3 mm short, though the equipment had 9 to spare.
8. **`--daily` doesn't mention a missed end moisture.** With `--max-irrigation 5 --end-moisture 100`, three days of 8 mm end 9 mm below it. `short_mm` is 0 on every row, and the exit code is 0.
9. **The last row can be wrong or lost without a word.** A file that's cut inside its last number, leaving a use of 1, is read as it stands. Ditto marks on the last two rows still hide the last one if its date is also malformed, as in 2027-6-2.

## 2027-01-06, a second review of the same program
**No bug found.** One harmless oddity: `--help > /dev/full` exits with 101, where README.md gives 3 for output that couldn't be written. The report and the ledger do give 3.

Tried, through the built program, where the review above didn't look:
- 3,000 random seasons against a build from before steps, and half of them against one from before replanning too. Without the newer options, or with a step of 0.01, the output and the exit code were the same.
- About 250,000 waterings in steps, against the README's words on rounding down and up. All followed them. Where "Down" and "Up" both apply, it goes up.
- 60,000 small weather files with ditto marks and random damage, against another CSV reader. None crashed, and no value was misread. A row was only lost where stray quotes met a second mistake, as in case 13.
- About 110 more spellings of dates, numbers and options. Also closed, read-only, size-limited and non-blocking output, a slow pipe, one file as both inputs, and the ledger fed back in.
- Files that are both wide and long (24 MB), and a note of two million lines, each in under a second.

### For the owner to decide
These go on from the nine above, with the same roots and options.

10. **Deleting the earlier rows refills the soil.** Take three days that use 8 mm each, with none recorded and `--today` on the third. That day gets 10 mm, is still 4 mm short, and the exit code is 1. Keep only the third row and run the same command, and it says "no irrigation" and "No day falls short". The README says to keep the rows, but the program can't tell that they've gone.
11. **A station's mark for a missing reading counts as rain.** In the same three days, a `rain_mm` of 999.9 on the second also gives "no irrigation" and "No day falls short". Only the water balance shows it. Should so much rain bring a warning?
12. **Pasting the ledger's `irrigation_mm` into the weather turns every unwatered day into a day off.** The ledger writes 0.00 where the weather needs an empty cell. Days of 8, 8 and 4 mm, with 12 mm of rain forecast for the second, need no watering. Paste that column in, take out the rain and set `--today` to the second day. It then says "no irrigation" and "The equipment can't keep up: 2 days fall short", though one watering of 10 mm saves both.
13. **Case 9 isn't only about the last row.** Ditto marks and a malformed date can also hide the weather's first row, or a root depth in mid-file, though the README says that stray quotes can't hide a row. With these roots, and three days of 8 mm from 1 June, the root zone is taken to hold 78.20 mm on the first day and gets no irrigation. With the date written 2027-06-05 and no ditto marks, it holds 18.80 and gets 14.30 over two days. Either mistake alone is refused.

        date,root_depth_mm,note
        2027-05-01,100,"
        2027-6-5,200,"
        2027-06-20,1200,
