# Bracketed Calibration Quantifier

This command turns chromatography peak areas into concentrations, for a lab's analyst. It withholds any result that falls outside the calibrated range, or that lacks passing controls on both sides, and says why.

Chromatography separates what's in a vial into compounds, and each gives a peak whose area reflects its amount. A run is a series of vials, and these are the words for its parts:
- The **internal standard** is a reference compound that's added to every vial in a fixed amount. A compound's area divided by the standard's is its **ratio**.
- A **calibrant** is a vial of known concentration. A straight line is fitted to the calibrants, and turns any ratio into a concentration. The **range** runs from the lowest calibrant that's used to the highest.
- A **control** also has a known concentration, and is run at intervals to check the instrument. It passes if it reads within the analyst's tolerance.
- A **sample** is a vial whose concentration you want. It gets a number only if the nearest controls before and after it both pass for that compound.

## Quantifying a run
A run file has one row for each vial, in run order. This one is [examples/run.csv](examples/run.csv):

    vial,type,internal standard,caffeine area,caffeine known,theobromine area,theobromine known
    Cal 1,calibrant,50210,1065,1,640,1
    Cal 2,calibrant,49870,10020,10,6010,10
    Cal 3,calibrant,50440,50390,50,30310,50
    QC 1,control,50100,25300,25,14890,25
    Tea,sample,49650,31780,,2950,
    Espresso,sample,50320,88410,,410,
    QC 2,control,49980,24710,25,15240,25
    Cola,sample,,9870,,,
    Cocoa,sample,50050,4120,,27700,
    QC 3,control,50270,25560,25,11030,25

From the top of this project, build the command and give it the file. `--tolerance` is how far a control may read from its known concentration, in percent.

    stet build -o tmp/quantify
    tmp/quantify examples/run.csv --tolerance 15

The second command prints this report, and exits with 1, since some results are withheld:

    control tolerance: 15%

    caffeine: ratio = 0.0199542 * concentration + 0.00131242, calibrated from 1 to 50
    line  vial      type       known  concentration  status    cause
       2  Cal 1     calibrant      1                 used
       3  Cal 2     calibrant     10                 used
       4  Cal 3     calibrant     50                 used
       5  QC 1      control       25        25.2417  pass
       6  Tea       sample                  32.0118  valid
       7  Espresso  sample                           too high  too high for the calibrated range
       8  QC 2      control       25        24.7109  pass
       9  Cola      sample                           invalid   no internal standard peak
      10  Cocoa     sample                  4.05956  valid
      11  QC 3      control       25        25.4153  pass

    theobromine: ratio = 0.0120054 * concentration + 0.00061455, calibrated from 1 to 50
    line  vial      type       known  concentration  status   cause
       2  Cal 1     calibrant      1                 used
       3  Cal 2     calibrant     10                 used
       4  Cal 3     calibrant     50                 used
       5  QC 1      control       25        24.7048  pass
       6  Tea       sample                  4.89792  valid
       7  Espresso  sample                           too low  too low for the calibrated range
       8  QC 2      control       25        25.3476  pass
       9  Cola      sample                           invalid  no internal standard peak; control after it failed (QC 3, line 11)
      10  Cocoa     sample                           invalid  control after it failed (QC 3, line 11)
      11  QC 3      control       25        18.2252  fail     outside the tolerance

Tea has both its numbers. Espresso is outside both ranges, and Cola has no internal standard peak. QC 3 fails for theobromine, so Cocoa gets a number only for caffeine.

Add `--csv` to print the same rows for other programs, without the settings or the calibration. To read standard input, give `-` as the file.

### A sample's status
Only a `valid` sample has a number. The arithmetic is exact, and a reading that's exactly at the tolerance or at an end of the range is inside it.

| Status | Meaning |
|-|-|
| `valid` | It's between passing controls, it reads inside the range, and its ratio is within the used calibrants'. |
| `too low` | It's between passing controls, but it has no peak, or reads below the range, or reads inside it with a ratio below every used calibrant's. |
| `too high` | It's between passing controls, but it reads above the range, or inside it with a ratio above every used calibrant's. |
| `invalid` | It lacks a passing control on one side or both, or it has no internal standard peak, or the compound has no line. This comes before the three above. |
| `excluded` | The analyst [excluded it](#excluding-a-spoiled-vial). This comes before all the others. |

A control that's too low or too high in the same way gets no number either, but it passes or fails by its reading alone.

### Exit codes
| Exit code | Meaning |
|-|-|
| 0 | Every sample is valid for every compound. |
| 1 | The report is complete, and some sample's result is withheld. |
| 2 | The options or the file can't be understood, and there's no report. |
| 3 | The report couldn't be written. |
| 141 | The report's reader closed the pipe early, as `head` does. |

**The exit code speaks only of samples.** A run with no samples exits with 0 even if its controls or its calibration fail, so a script that checks an instrument has to read the controls' statuses.

## Writing a run file
The file is CSV, and has these columns:
- `vial` is any name, `type` is `calibrant`, `control` or `sample`, and `internal standard` is that peak's area.
- Each compound has `NAME area`, and `NAME known` for a calibrant's or a control's concentration. Results are in the same unit. Spaces before `area` or `known` are no part of the name, but spaces inside it count.
- `exclusion reason` is optional, and is for [a spoiled vial](#excluding-a-spoiled-vial).

An area that's empty or 0 means that there was no peak. A calibrant whose known concentration is 0 is a **blank**.

A cell may have a comma or a line break (LF, CR LF or a lone CR), but one with both gets the file refused. Two stray quotes, such as ditto marks, would otherwise hide the rows between them. [NOTES.md](NOTES.md) has the finer rules for the file and the report.

## Limits to know about
- **A file that's cut short just after its last row's final comma is taken as whole.** The lost cell is read as empty, with no warning. If it was a control's exclusion reason, that control can pass and release its samples.
- **A blank with a large peak isn't pointed out.** Its row looks just like a clean blank's, so look for contamination yourself.
- **Even a trace of internal standard counts as a peak,** since any area above 0 is one.
- **Two compounds' names can't differ only in case.** A file with both `n-butylaniline` and `N-butylaniline` is refused, so rename one.
- **`--csv` may change a name or a reason.** So that a spreadsheet won't run a formula, it may put a ' in front of one or inside it, as in `WT,'+DMSO`.

## Fitting the line
Each compound gets one line, which is fitted by least squares. A calibrant is **usable** if it isn't excluded, and has an internal standard peak, a known concentration above 0 and a peak of its own. A blank, or any other that lacks one of those three, is `left out` of that compound's line and range.

Without a calibrant tolerance, every usable calibrant is `used`, however badly it fits. The compound then has no line only if they have fewer than two concentrations, or their best line doesn't rise.

### Weighting the fit
`--weight` is `none` (the default), `1/x` or `1/x^2`, where x is a calibrant's known concentration. A line's error is the sum of the calibrants' squared errors in ratio, each times its weight, and the fit is the line with the least error. Over a wide range, use `1/x` or `1/x^2`, or the high calibrants swamp the fit and low controls fail. Any weight but `none` is stated above the tables.

### Rejecting bad calibrants
`--calibrant-tolerance` is how far a calibrant may read from its known concentration, in percent, and is stated above the tables. With it, each compound starts with its usable calibrants, and repeats these steps:
1. If more than a quarter of them have been rejected, there's no calibration.
2. If the rest have fewer than three concentrations, there's no calibration.
3. The rest are fitted. If the line doesn't rise, there's no calibration.
4. If they're all inside the tolerance, or exactly at it, this is the line.
5. Otherwise, of those outside it, the one whose removal leaves the least error after a new fit is `rejected`. A tie goes to the earliest in the run.

A rejected calibrant is never taken back, even if it reads well on the final line. The range is that of the `used` calibrants, so a rejection can narrow it.

The tables and `--csv` then have a column `deviation %`, after `concentration`. For each used or rejected calibrant, it's (its reading on the final line - its known concentration) / its known concentration, in percent, to one decimal place.

**A bad calibrant at an end of the range can pull the line to itself and stay `used`.** With calibrants at 1, 10, 100 and 1000 and a weight of `1/x^2`, a lowest one with twice its true area shows a deviation of only 0.7%, and all four are used. Controls near both ends of the range help to catch this.

## Excluding a spoiled vial
Any text in the column `exclusion reason`, even `no` or `0`, excludes that row's vial for every compound. A cell excludes nothing if it's empty, or has nothing but spaces and these characters that can't be seen: U+00AD, U+200B to U+200F, U+202A to U+202E, U+2060 to U+206F and U+FEFF. Any other character is a reason, even if it can't be seen either.

    vial,type,internal standard,caffeine area,caffeine known,exclusion reason
    Tea,sample,49650,31780,,cracked cap

The vial keeps its row in the report, with no concentration or deviation. Its status is `excluded`, and its only cause is `excluded by the analyst (cracked cap)`. Its cells are still checked, so a bad number gets the file refused.
- A calibrant has no part in the line or the range, and counts neither toward the concentrations nor toward the quarter that may be rejected.
- A sample's result is withheld, so the exit code is 1.
- A control is still the nearest one for the samples beside it, and never passes, whatever its areas. Those samples are `invalid` for every compound, with a cause such as `control before it was excluded (QC 2, line 8)`.

## What's proved
These are proved of each compound's analysis, from the areas that were read to the results before they're rounded and printed. The proofs rely on the `big` library's claims about its integers, and don't rule out a crash.
- **The line** is the best fit to the used calibrants under the weight, and the range is theirs alone.
- **Calibrants** are used, rejected or left out as [Fitting the line](#fitting-the-line) says. Their deviations, and the reason for having no line, are as it says too.
- **A number** is what the line gives for that vial's ratio. It's inside the range, and the ratio is within the used calibrants'. A vial with no internal standard peak gets none.
- **A control** passes exactly when it isn't excluded and reads within the tolerance.
- **A sample** has the status that [the table](#a-samples-status) gives, and has a number exactly when it's `valid`.
- **A blank, an excluded calibrant or an excluded sample** can be added or removed without changing the line, or any other vial's number or status. An excluded control can change only samples' numbers and statuses.
- **An excluded vial** has no number, and its reason is its only cause. Its areas change no result.
- **A cause** comes with every status but `valid`, `pass` and `used`. Each is true, and no true one is left off, except where [NOTES.md](NOTES.md) says that only the first is given.

These are proved of the command:
- No report is printed unless the file was accepted. A file that can't be read, or is refused, gives exit code 2.
- Unless writing fails, every compound of an accepted file is analyzed, with the tolerances and the weight that were read from the options. The lines above the tables are made from the same ones. The exit code is then 1 if any sample has no number, and 0 otherwise.
- A compound's rows name every vial, excluded or not, in run order.
- If writing the report fails, the exit code is 3, unless a closed pipe has already ended the command.

## What's only tested
- Reading the options and the file is only tested. That includes which files are refused, that no row or compound is lost, that each compound gets its own columns, and the value of each number. It also includes which reasons count as empty, that any other excludes its vial for every compound, and that an excluded vial keeps its type.
- Printing the report is only tested. That includes that the settings are stated correctly, that every compound's rows are printed, and that each row shows its own vial's number, deviation, status and causes.
- So are rounding, the words for each status and cause, the order of the causes, and the name and line that are shown for a failed or excluded control.
- So are the exit codes for bad options and for a closed pipe, and that the exit code counts every sample, excluded or not, and no other vial.

The tests compare both kinds of report with a separate model, to the last digit and cause, on generated runs with up to three compounds, long decimal numbers, each weight, bad calibrants and excluded vials. That rounding keeps a number inside the range is checked each time one is printed.

To check a change, run `stet prove --thorough` and then `stet test --thorough --scripts`.

## How long it takes
There's no limit on calibrants or digits, but exact numbers grow with both.

| Run | Time |
|-|-|
| 20,000 vials, 10 calibrants and 5 compounds | about a second |
| 1,000 calibrants and 1,000 other vials | about 7 seconds for each compound, and with 10,000 other vials they need 1 GB of memory |
| A number of 20,000 digits | a few seconds |
| 160 calibrants and 160 controls, with exponents of 999 | about a minute |
| 200 compounds by 425 vials, with a weight, a calibrant tolerance and 16 calibrants of which two are bad | about 2 seconds, or 13 if every number has 17 digits |
| A compound whose calibrants are all outside the calibrant tolerance | 3 seconds with 100 of them, and 30 with 200 |

The last is slow because each rejection fits the line again for every calibrant that's outside the tolerance.
