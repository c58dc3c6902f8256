# Notes

## Open questions
- **Does a control pass if it's within tolerance but reads outside the calibrated range?** That happens to a control made at the top or bottom calibrant's level. The spec only asks for the tolerance, so it passes. Its reading is marked too high or too low, and has no number. There's no limit on how far outside: controls of 5,000 can vouch for a range of 1 to 10. The other choice is to fail a control whose known concentration is outside the range.
- **What if a calibrant has no internal standard peak?** It's left out of the line and of the range, and the report says so. The other choice was to void the whole calibration.
- **Can a control cover only some compounds?** No. A control with no known concentration for a compound fails for that compound. If it were skipped, a forgotten cell could hide a bad control.
- **Does a calibrant of concentration 0 count?** Yes, so the range then starts at 0, and a trace far below the lowest real calibrant gets a number. A lab that doesn't want that should list its blanks as samples.
- **Does the line have to fit its calibrants well?** No, it only has to rise. A calibrant that's far off the line is still `used`, and only the controls can show it. The other choice is to hold each calibrant to a tolerance too.
- **Should a control's reading get more digits when it's close to the tolerance?** It gets six, so at 10% a control of 5 that reads 5.5000001 is shown as 5.5 and fails, while an exact 5.5 passes.
- **Should a run with no samples exit with 0 if its controls or its calibration fail?** It does, since no result is withheld. A script that checks an instrument this way would want 1.
- **Is `--csv` for Excel or for other programs?** It has no byte-order mark, so Excel may garble a name such as β-carotene. It also keeps any control characters in a name, which the tables replace. Changing either would alter what a program reads.
- **Should there be a limit on calibrants, or on a number's digits?** There's none, and exact arithmetic slows down with the square of either. README.md has the times. A limit would refuse such a file at once.

## Rules that must always hold
1. A sample gets a number only if the nearest control before it and the nearest control after it both pass for that compound.
2. No number is ever given outside the range of the calibrants that made the line. Such a result is marked too high or too low.
3. A vial with no internal standard peak gets no number, passes as no control and has no part in the line.
4. A control passes exactly when it reads within the analyst's tolerance.
5. Every rejection states its cause, and a sample with nothing against it is never withheld.
6. A number is what the calibrants' line gives for that vial's own ratio.
7. A file that can't be understood gives no results at all. Nothing in it is skipped or guessed at.

## Other rules
- All of a compound's calibrants make one line, wherever they are in the run. Calibrants need no controls around them, and don't count as controls.
- A line needs usable calibrants at two or more concentrations, and has to rise. Without one, that compound's controls fail and its samples are invalid.
- A calibrant is also left out for a compound if it has no known concentration, or has no peak although its concentration is above 0.
- A sample with no peak for a compound is too low, whatever the line gives for a ratio of 0. A control with no peak fails.
- A sample that's out of range and also lacks a passing control has the status invalid, since "too low" could be taken for a trusted result. Its causes list both.
- Of no internal standard, no line and no peak, a sample or a control lists only the first that applies. A calibrant lists only the first of no internal standard, no known concentration and no peak. A control that can't be read isn't also said to be outside the tolerance.
- A control's reading is shown if it's inside the range, even if the control fails.
- Decisions use the exact value. It's printed to six significant digits, with a tie going to the even digit and no trailing zeros, or to more digits if six would round it out of the range.
- A number in the file is 0 or more, has a decimal point and not a comma, and may have an exponent from -999 to 999.
- The file is UTF-8. Columns may be in any order, headings and types in any case, and spaces around a cell are ignored. So are empty columns with no heading, and rows of nothing but commas and spaces, even above the headings. Any other column is refused, and so is any other row with more or fewer cells than the headings.
- A file is refused if it has no vials, if a sample has a known concentration, or if a control's is 0.
- A file is refused if a cell has both a line break and a comma, since two stray quotes would otherwise hide the rows between them.
- Vials may share a name. The report tells them apart by their line in the file.
- In `--csv` output, a name that a spreadsheet would run as a formula gets a ' in front.
