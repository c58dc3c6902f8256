# Bracketed Calibration Quantifier

Turns chromatography peak areas into concentrations. It withholds any result that falls outside the calibrated range, or that lacks passing controls on both sides, and says why.

    stet build -o tmp/quantify
    tmp/quantify examples/run.csv --tolerance 15
    tmp/quantify examples/run.csv --tolerance 15 --csv > tmp/results.csv
    tmp/quantify examples/run.csv --tolerance 15 --weight '1/x^2' --calibrant-tolerance 15

`--tolerance` is how far a control may read from its known concentration, in percent. For standard input, give `-` as the file.

## The run file
It's a CSV file with one row for each vial, in run order, like [examples/run.csv](examples/run.csv):

    vial,type,internal standard,caffeine area,caffeine known
    Cal 1,calibrant,50210,1065,1
    Cal 2,calibrant,49870,10020,10
    Cal 3,calibrant,50440,50390,50
    QC 1,control,50100,25300,25
    Tea,sample,49650,31780,
    Espresso,sample,50320,88410,
    QC 2,control,49980,24710,25
    Cola,sample,,9870,

- `type` is `calibrant`, `control` or `sample`, and `internal standard` is that peak's area.
- Each compound has two columns: `NAME area`, and `NAME known` for a calibrant's or a control's concentration. Results are in the same unit. Spaces before `area` or `known` are no part of the name, but spaces inside it count.
- An area that's empty or 0 means that there was no peak. Any other area is a peak, so even a trace of internal standard counts as one.
- A calibrant whose known concentration is 0 is a blank. It's `left out` of that compound's line and range.
- A cell may have a comma or a line break (LF, CR LF or a lone CR), but one with both gets the file refused. Two stray quotes, such as ditto marks, would otherwise hide the rows between them.
- One more column, `exclusion reason`, is optional. See [Excluding a spoiled vial](#excluding-a-spoiled-vial).

## The report
For each compound, one line is fitted to the calibrants' area ratios, by least squares. With `--tolerance 15`, the file above gives:

    control tolerance: 15%

    caffeine: ratio = 0.0199542 * concentration + 0.00131242, calibrated from 1 to 50
    line  vial      type       known  concentration  status    cause
       2  Cal 1     calibrant      1                 used
       3  Cal 2     calibrant     10                 used
       4  Cal 3     calibrant     50                 used
       5  QC 1      control       25        25.2417  pass
       6  Tea       sample                  32.0118  valid
       7  Espresso  sample                           too high  too high for the calibrated range
       8  QC 2      control       25        24.7109  pass
       9  Cola      sample                           invalid   no internal standard peak; no control after it

A sample is `valid`, `too low`, `too high`, `invalid` or `excluded`, and only a valid one has a number. The arithmetic is exact, and a reading that's exactly at the tolerance or at an end of the range is inside it. `--csv` prints the same rows for other programs, without the settings or the calibration. So that a spreadsheet won't run a formula, it may put a ' in front of or inside a name or a reason, as in `WT,'+DMSO`. [NOTES.md](NOTES.md) has the finer rules.

A sample or a control that reads inside the range is still too low if its ratio is below every used calibrant's, and too high if it's above every one. It gets no number, but a control passes or fails by its reading alone. A ratio that equals the smallest or the largest is inside.

| Exit code | Meaning |
|-|-|
| 0 | Every sample is valid for every compound. |
| 1 | The report is complete, and some sample's result is withheld. |
| 2 | The options or the file can't be understood, and there's no report. |
| 3 | The report couldn't be written. |
| 141 | The report's reader closed the pipe early, as `head` does. |

**The exit code speaks only of samples.** A run with no samples exits with 0 even if its controls or its calibration fail, so a script that checks an instrument has to read the controls' statuses.

## Excluding a spoiled vial
Any text in the column `exclusion reason`, even `no` or `0`, excludes that row's vial for every compound. A cell excludes nothing if it's empty, or has nothing but spaces and these characters that can't be seen: U+00AD, U+200B to U+200F, U+202A to U+202E, U+2060 to U+206F and U+FEFF. Any other character is a reason, even if it can't be seen either.

    vial,type,internal standard,caffeine area,caffeine known,exclusion reason
    Tea,sample,49650,31780,,cracked cap

The vial keeps its row in the report, with no concentration or deviation. Its status is `excluded`, and its only cause is `excluded by the analyst (cracked cap)`. Its cells are still checked, so a bad number gets the file refused.
- A calibrant has no part in the line or the range, and counts neither toward the concentrations nor toward the quarter that may be rejected.
- A sample's result is withheld, so the exit code is 1.
- A control is still the nearest one for the samples beside it, and never passes, whatever its areas. Those samples are `invalid` for every compound, with a cause such as `control before it was excluded (QC 2, line 8)`.

## Weighting the fit
`--weight` is `none` (the default), `1/x` or `1/x^2`, where x is a calibrant's known concentration. A line's error is the sum of the calibrants' squared errors in ratio, each times its weight, and the fit is the line with the least error. Over a wide range, use `1/x` or `1/x^2`, or the high calibrants swamp the fit and low controls fail. Any weight but `none` is stated above the tables.

## Rejecting bad calibrants
`--calibrant-tolerance` is how far a calibrant may read from its known concentration, in percent, and is stated above the tables. Without it, no calibrant is rejected. With it, each compound starts with its usable calibrants, which are those that aren't `left out` or `excluded`, and repeats these steps:
1. If more than a quarter of them have been rejected, there's no calibration.
2. If the rest have fewer than three concentrations, there's no calibration.
3. The rest are fitted. If the line doesn't rise, there's no calibration.
4. If they're all inside the tolerance, or exactly at it, this is the line.
5. Otherwise, of those outside it, the one whose removal leaves the least error after a new fit is `rejected`. A tie goes to the earliest in the run.

A rejected calibrant is never taken back, even if it reads well on the final line. The range is that of the `used` calibrants, so a rejection can narrow it.

The tables and `--csv` then have a column `deviation %`, after `concentration`. For each used or rejected calibrant, it's (its reading on the final line - its known concentration) / its known concentration, in percent, to one decimal place.

**A bad calibrant at an end of the range can pull the line to itself and stay `used`.** With calibrants at 1, 10, 100 and 1000 and a weight of `1/x^2`, a lowest one with twice its true area shows a deviation of only 0.7%, and all four are used. Controls near both ends of the range help to catch this.

## What's proved
These are proved of each compound's analysis, from the areas that were read to the results before they're rounded and printed. The proofs rely on the `big` library's claims about its integers, and don't rule out a crash. Here an excluded vial doesn't count as a calibrant or a sample, but an excluded control is still a control.
- The line is the best fit to the used calibrants: no other line has a smaller error under the weight. The range runs from the lowest used calibrant to the highest, so a rejected one has no part in either.
- A calibrant is usable exactly when it has an internal standard, a known concentration above 0 and a peak. It's then `used` or `rejected`, and otherwise `left out`.
- Without a calibrant tolerance, every usable calibrant is used. A compound has no line only if they have fewer than two concentrations, or their best line doesn't rise.
- With a calibrant tolerance, no number is given unless every used calibrant reads inside it on the final line. The used ones must also have at least three concentrations, and be at least three quarters of the usable ones. The five steps above decide which calibrants are rejected, and why a compound has no line.
- Where there's a line, each used or rejected calibrant has the deviation that's defined above. No other vial has one.
- No number is below the lowest usable calibrant, which is above 0. With any options, adding or removing a blank, whatever its areas and wherever it is in the run, changes neither the line nor any other vial's number or status.
- A control passes exactly when it isn't excluded and reads within the tolerance.
- A sample is `valid`, and gets a number, exactly when it reads inside the range, its ratio is within the used calibrants', and the nearest controls before and after it both pass. A control that failed or is excluded makes the samples on both sides `invalid`.
- Between passing controls, a sample is `too high` exactly when it reads above the range, or inside it with a ratio above every used calibrant's. It's `too low` exactly when it reads below the range, or inside it with a ratio below every used calibrant's, or has no peak. With no internal standard or no line, it's `invalid` whatever its area.
- Every number is what the line gives for that vial's ratio, and is inside the range. That ratio is neither below every used calibrant's nor above every one.
- A vial with no internal standard peak gets no number, is `invalid`, `fail`, `left out` or `excluded`, and has no part in the line or the range.
- An excluded vial has the status `excluded`, no number, and its own reason as its only cause. No other vial has that status.
- The line, and every other vial's number and status, are what they'd be if an excluded calibrant's or sample's row were deleted. An excluded control can change only samples' numbers and statuses. Changing an excluded vial's areas changes neither the line nor any vial's number, deviation, status or set of causes.
- Every status but `valid`, `pass` and `used` comes with a cause, and a valid sample has none. Every cause is true, and one that names a control names the nearest on that side, which failed or was excluded, as the cause says. No true cause is left off, except where [NOTES.md](NOTES.md) says that only the first is listed.

These are proved of the command:
- No report is printed unless the file was accepted. A file that can't be read, or is refused, gives exit code 2.
- Unless writing fails, every compound of an accepted file is analyzed, with the tolerances and the weight that were read from the options. The exit code is then 1 if any sample has no number, and 0 otherwise. That it counts every sample, excluded or not, and no other vial, is only tested.
- A compound's rows name every vial, excluded or not, in run order. The rest of each row is only tested.
- The lines above the tables are made from the same tolerances and weight that every compound is analyzed with. That they state them correctly is only tested.
- If writing the report fails, the exit code is 3, unless a closed pipe has already ended the command.

These are only tested:
- Reading the options and the file, including which files are refused, that no row or compound is lost, that each compound gets its own columns, which reasons count as empty, that any other excludes its vial for every compound, that an excluded vial keeps its type, and the value of each number.
- Printing the report, including that every compound's rows are printed, and that each row shows its own vial's number, deviation, status and causes.
- Rounding, the words for each status and cause, the order of the causes, and the name and line that are shown for a failed or excluded control.
- The exit codes for bad options and for a closed pipe.

The tests compare both kinds of report with a separate model, to the last digit and cause, on generated runs with up to three compounds, long decimal numbers, each weight, bad calibrants and excluded vials. That rounding keeps a number inside the range is checked each time one is printed.

A run of 20,000 vials, 10 calibrants and 5 compounds takes about a second. There's no limit on calibrants or digits, but exact numbers grow with the count of calibrants, so 1,000 calibrants and 1,000 other vials take about 7 seconds for each compound, and with 10,000 other vials they need 1 GB of memory. Extreme numbers are slow too: one of 20,000 digits can take a few seconds, and 160 calibrants and 160 controls with exponents of 999 take about a minute.

With both options, 200 compounds by 425 vials, with 16 calibrants of which two are bad, take about 2 seconds, or 13 if every number has 17 digits. Each rejection fits the line again for every calibrant that's outside the tolerance, so a compound whose calibrants are all outside it takes 3 seconds with 100 of them, and 30 with 200.
