# Notes

## Rules that must always hold
1. A sample gets a number only if the nearest control before it and the nearest control after it, excluded or not, both pass for that compound. An excluded control never passes.
2. No number is ever given outside the range of the calibrants that made the line, or to a vial whose ratio doesn't lie within theirs. Such a result is marked too high or too low.
3. A vial with no internal standard peak gets no number, passes as no control and has no part in the line.
4. A control that isn't excluded passes exactly when it reads within the analyst's tolerance, however far outside the range that is.
5. Every rejection states its cause, and a sample with nothing against it is never withheld.
6. A number is what the calibrants' line gives for that vial's own ratio.
7. A file that can't be understood gives no results at all. Nothing in it is skipped or guessed at.
8. No number is ever given below the lowest usable calibrant that's above 0.
9. Adding or removing a calibrant of concentration 0 changes no other vial's number or status for that compound.
10. The tolerance that the report states is the one that the controls were judged by.
11. With a calibrant tolerance, no concentration is given unless every used calibrant is inside it on that same line, and they have three concentrations and are at least three quarters of the usable ones.
12. A rejected calibrant has no part in the line or the range.
13. The line is the best fit to the used calibrants, under the weight that was asked for and that the report states.
14. An excluded vial never gets a number, and changing its areas to other numbers changes nothing in the report.
15. Every excluded vial is listed for every compound, with its reason as its only cause.
16. The run is quantified without its excluded calibrants and samples, so the rules above don't count them as calibrants or samples. Every other vial has the number and status that it would have if their rows were deleted.
17. Stray quotes never hide a row.

## Other rules
- All of a compound's calibrants make one line, wherever they are in the run. Calibrants need no controls around them, and don't count as controls.
- A line needs usable calibrants at two or more concentrations, or three with a calibrant tolerance, and has to rise. Without one, that compound's controls fail and its samples are invalid.
- Without a calibrant tolerance, a line doesn't have to fit well. A calibrant that's far off it is still used.
- With a calibrant tolerance, a compound with no line gives only the first of these causes: more than a quarter rejected, fewer than three levels (even if it has no calibrants at all), and a line that doesn't rise.
- The calibrant to reject is chosen by the error that the rest leave, even if their line doesn't rise.
- A rejected calibrant isn't a failed control, and the same vial may be used for another compound. The calibrants that remain are `used`, even if they give no line.
- A deviation has one decimal place, with a tie going to the even digit, and is never `-0.0`. It gets no more digits for being close to the tolerance, so at 15% a calibrant that's rejected may show `15.0`.
- A calibrant is left out for a compound if it has no internal standard peak, no known concentration, a known concentration of 0 or no peak. It lists only the first of those causes, in that order.
- A calibrant that's left out has no part in that compound's line or range, and counts neither toward its concentrations nor toward the quarter that may be rejected. The same vial may still be used for another compound.
- A control with no known concentration for a compound fails for that compound.
- A sample with no peak for a compound is too low, whatever the line gives for a ratio of 0. A control with no peak fails.
- A sample that's too low or too high and also lacks a passing control has the status invalid, since "too low" could be taken for a trusted result. Its causes list both.
- Of no internal standard, no line and no peak, a sample or a control lists only the first that applies. A control that can't be read isn't also said to be outside the tolerance.
- A control's reading is shown if it's inside the range and its ratio is within the used calibrants', even if the control fails. Otherwise its cause says too high or too low, even if it passes.
- Decisions use the exact value. It's printed to six significant digits, with a tie going to the even digit and no trailing zeros, or to more digits if six would round it out of the range.
- A control's reading gets no more digits for being close to the tolerance. At 10%, a control of 5 that reads 5.5000001 is shown as 5.5 and fails.
- Without `--csv`, the report begins with a line such as `control tolerance: 7.5%`, then `calibrant tolerance: 15%` if that's given, then `weight: 1/x` unless it's `none`, and then an empty line. A tolerance is written as a known concentration is, with all its digits, no exponent and no trailing zeros. If an option is given twice, only its last value is read and shown, so `--weight 1/y --weight 1/x` is accepted.
- The exit code speaks only of samples, so a run with none exits with 0 even if its controls or its calibration fail.
- A number in the file is 0 or more, has no sign (not even as -0), has a decimal point and not a comma, and may have an exponent from -999 to 999. There's no limit on its digits, or on the count of calibrants.
- The file is UTF-8. Columns may be in any order, headings and types in any case, and spaces around a cell are ignored. So are empty columns with no heading, and rows of nothing but commas and spaces, even above the headings. Any other column is refused, and so is any other row with more or fewer cells than the headings.
- Any white space, such as a tab or a no-break space, counts as a space around a cell, in a reason, and before `area` or `known`.
- A file is refused if it has no vials, if a sample has a known concentration, or if a control's is 0. An excluded vial counts for all three, so a file whose vials are all excluded is accepted.
- The message about a cell with both a comma and a line break gives the line where that cell's row starts.
- A row that has nothing but a reason that counts as empty is ignored, as a row of commas is. In any other column, the characters that can't be seen still count.
- A reason is printed as a vial's name is in a cause: the tables replace its control characters, and `--csv` keeps them.
- Vials may share a name. The report tells them apart by their line in the file.
- `--csv` output is for other programs. It has no tolerance or weight lines and no byte-order mark, and keeps control characters in names. A name or a reason gets a ' wherever a spreadsheet could take part of it for a formula, and a negative deviation doesn't.
