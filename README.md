# Bracketed Calibration Quantifier

Turns chromatography peak areas into concentrations. It withholds any result that falls outside the calibrated range, or that lacks passing controls on both sides, and says why.

    stet build -o tmp/quantify
    tmp/quantify examples/run.csv --tolerance 15
    tmp/quantify examples/run.csv --tolerance 15 --csv > tmp/results.csv

`--tolerance` is how far a control may read from its known concentration, in percent. For standard input, give `-` as the file.

## The run file
It's a CSV file with one row for each vial, in run order, like [examples/run.csv](examples/run.csv):

    vial,type,internal standard,caffeine area,caffeine known
    Cal 1,calibrant,50210,1065,1
    Cal 2,calibrant,49870,10020,10
    Cal 3,calibrant,50440,50390,50
    QC 1,control,50100,25300,25
    Tea,sample,49650,31780,
    Espresso,sample,50320,88410,
    QC 2,control,49980,24710,25
    Cola,sample,,9870,

- `type` is `calibrant`, `control` or `sample`, and `internal standard` is that peak's area.
- Each compound has two columns: `NAME area`, and `NAME known` for a calibrant's or a control's concentration. Results are in the same unit.
- An area that's empty or 0 means that there was no peak.
- A calibrant whose known concentration is 0 is a blank. It's `left out` of that compound's line and range.

## The report
For each compound, one line is fitted to the calibrants' area ratios, by unweighted least squares. With `--tolerance 15`, the file above gives:

    control tolerance: 15%

    caffeine: ratio = 0.0199542 * concentration + 0.00131242, calibrated from 1 to 50
    line  vial      type       known  concentration  status    cause
       2  Cal 1     calibrant      1                 used
       3  Cal 2     calibrant     10                 used
       4  Cal 3     calibrant     50                 used
       5  QC 1      control       25        25.2417  pass
       6  Tea       sample                  32.0118  valid
       7  Espresso  sample                           too high  too high for the calibrated range
       8  QC 2      control       25        24.7109  pass
       9  Cola      sample                           invalid   no internal standard peak; no control after it

A sample is `valid`, `too low`, `too high` or `invalid`, and only a valid one has a number. The arithmetic is exact, and a reading that's exactly at the tolerance or at an end of the range is inside it. `--csv` prints the same rows for other programs, without the tolerance or the calibration. [NOTES.md](NOTES.md) has the finer rules.

| Exit code | Meaning |
|-|-|
| 0 | Every sample is valid for every compound. |
| 1 | The report is complete, and some sample's result is withheld. |
| 2 | The options or the file can't be understood, and there's no report. |
| 3 | The report couldn't be written. |
| 141 | The report's reader closed the pipe early, as `head` does. |

**The exit code speaks only of samples.** A run with no samples exits with 0 even if its controls or its calibration fail, so a script that checks an instrument has to read the controls' statuses.

## What's proved
These are proved of each compound's analysis, from the areas that were read to the results before they're rounded and printed. The proofs rely on the `big` library's claims about its integers.
- The line is the least-squares fit to the usable calibrants: no other line has a smaller sum of squared errors in their ratios. A compound has no line only if they have fewer than two concentrations, or their best line doesn't rise.
- A calibrant is usable, and has the status `used`, exactly when it has an internal standard, a known concentration above 0 and a peak. The range runs from the lowest usable calibrant to the highest.
- No number is below the lowest usable calibrant, which is above 0. Adding or removing a blank, whatever its areas and wherever it is in the run, changes neither the line nor any other vial's number or status.
- A control passes exactly when it reads within the tolerance.
- A sample is `valid`, and gets a number, exactly when it reads inside the range and the nearest controls before and after it both pass. A failed control makes the samples on both sides `invalid`.
- Between passing controls, a sample is `too high` exactly when it reads above the range, and `too low` exactly when it reads below it or has no peak. With no internal standard or no line, it's `invalid` whatever its area.
- Every number is what the line gives for that vial's ratio, and is inside the range.
- A vial with no internal standard peak gets no number, is `invalid`, `fail` or `left out`, and has no part in the line or the range.
- Every rejection has a cause, and a valid sample has none. Every cause is true, and one that names a control names the nearest on that side, which failed. No true cause is left off, except where [NOTES.md](NOTES.md) says that only the first is listed.

These are proved of the command:
- No report is printed unless the file was accepted. A file that can't be read, or is refused, gives exit code 2.
- Unless writing fails, every compound of an accepted file is analyzed, with the tolerance that was read from the options. The exit code is then 1 if any sample has no number, and 0 otherwise.
- Without `--csv`, the tolerance line is made once, from the same value that every control is judged by. With `--csv`, it isn't made. Its digits, and that it's printed first, are only tested.
- If writing the report fails, the exit code is 3, unless a closed pipe has already ended the command.

These are only tested:
- Reading the options and the file, including which files are refused, that no row is lost, and the value of each number.
- Rounding and printing, including that each result is printed, the words for each status and cause, and the name and line that are shown for a failed control.
- The exit codes for bad options and for a closed pipe.

The tests compare both kinds of report with a separate model, to the last digit and cause, on generated runs with up to three compounds and long decimal numbers. That rounding keeps a number inside the range is checked each time one is printed.

A run of 20,000 vials, 10 calibrants and 5 compounds takes about a second. There's no limit on calibrants or digits, but exact numbers grow with the count of calibrants, so 1,000 calibrants and 1,000 other vials take about 7 seconds for each compound, and with 10,000 other vials they need 1 GB of memory. Extreme numbers are slow too: one of 20,000 digits can take a few seconds, and 160 calibrants and 160 controls with exponents of 999 take about a minute.
