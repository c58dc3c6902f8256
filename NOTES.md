# Notes

## Rules that must always hold
1. **The line.** It's the best fit to the used calibrants, under the weight that was asked for. With a calibrant tolerance, no number is given unless every used calibrant is inside it on that same line, and they have three concentrations and are at least three quarters of the usable ones.
2. **Numbers.** A number is what the line gives for that vial's own ratio.
3. **The range.** Only the used calibrants make the line and the range, so never a blank or a rejected one. No number is given outside their concentrations, or to a vial whose ratio doesn't lie within theirs. Such a result is marked too high or too low.
4. **Controls.** A control passes exactly when it isn't excluded and reads within the analyst's tolerance, however far outside the range that is.
5. **Samples.** A sample gets a number only if the nearest control before it and the nearest control after it, excluded or not, both pass for that compound. A sample with nothing against it is never withheld.
6. **The internal standard.** A vial with no internal standard peak gets no number, passes as no control and has no part in the line.
7. **Vials that take no part.** A blank, an excluded calibrant or an excluded sample leaves every other vial with the number and status that it would have if that row were deleted, and the rules above don't count excluded ones as calibrants or samples. Any excluded vial is listed for every compound, with no number and with its reason as its only cause, and changing its areas to other numbers changes nothing in the report.
8. **Causes.** Every rejection states its cause.
9. **Settings.** The tolerance and the weight that the report states are the ones that were used.
10. **The file.** A file that can't be understood gives no results at all. Nothing in it is skipped or guessed at, and stray quotes never hide a row.

## Other rules

### The run file
- The file is UTF-8. Columns may be in any order, headings and types in any case, and spaces around a cell are ignored. Any white space, such as a tab or a no-break space, counts as a space there, in a reason, and before `area` or `known`.
- Empty columns with no heading are ignored. So are rows of nothing but commas and spaces, even above the headings, and rows that have only an empty reason besides. Any other column is refused, and so is any other row with more or fewer cells than the headings.
- A number is 0 or more, has no sign (not even as -0), has a decimal point and not a comma, and may have an exponent from -999 to 999.
- A file is refused if it has no vials, if a sample has a known concentration, or if a control's is 0. An excluded vial counts for all three, so a file whose vials are all excluded is accepted.
- The message about a cell with both a comma and a line break gives the line where that cell's row starts.
- Vials may share a name. The report tells them apart by their line in the file.

### Calibrants
- All of a compound's calibrants make one line, wherever they are in the run. Calibrants need no controls around them, and don't count as controls.
- A vial that's rejected or left out for one compound may be used for another.
- The calibrant to reject is chosen by the error that the rest leave, even if their line doesn't rise. The calibrants that remain are `used`, even if they give no line.

### Statuses and causes
- A control fails for a compound if it has no known concentration, no peak or no line. A control that can't be read isn't also said to be outside the tolerance.
- A control that fails still shows its reading if that's neither too high nor too low. One that's too high or too low has that as a cause, even if it passes.
- In each of these lists, only the first cause that applies is given:
  - For a sample or a control: no internal standard peak, no line, and no peak.
  - For a calibrant that's left out: no internal standard peak, no known concentration, a known concentration of 0, and no peak.
  - For a compound with no line, given a calibrant tolerance: more than a quarter rejected, fewer than three levels (even if it has no calibrants at all), and a line that doesn't rise.

### Printing
- A concentration is printed to six significant digits with no trailing zeros, or to more digits if six would round it out of the range. A deviation is never `-0.0`. In both, a tie goes to the even digit.
- Neither gets more digits for being close to a tolerance. At 10%, a control of 5 that reads 5.5000001 is shown as 5.5 and fails, and at 15%, a rejected calibrant may show `15.0`.
- The settings above the tables are `control tolerance: 7.5%`, `calibrant tolerance: 15%` and `weight: 1/x`, in that order, and an empty line follows them. A tolerance is written as a known concentration is, with all its digits, no exponent and no trailing zeros.
- The tables replace the control characters in a name or a reason, and `--csv` keeps them.
- `--csv` has no byte-order mark, and puts no ' in front of a negative deviation.

### Options
- If an option is given twice, only its last value is read and shown, so `--weight 1/y --weight 1/x` is accepted.
