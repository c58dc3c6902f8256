# Notes

## Open questions
- **Does a control pass if it's within tolerance but reads outside the calibrated range?** That happens to a control made at the top or bottom calibrant's level. The spec only asks for the tolerance, so it passes. Its reading is marked too high or too low, and has no number.
- **What if a calibrant has no internal standard peak?** It's left out of the line and of the range, and the report says so. The other choice was to void the whole calibration.
- **Can a control cover only some compounds?** No. A control with no known concentration for a compound fails for that compound. If it were skipped, a forgotten cell could hide a bad control.
- **Does a calibrant of concentration 0 count?** Yes, so the range then starts at 0. A lab that doesn't want that should list its blanks as samples.

## Rules that must always hold
1. A sample gets a number only if the nearest control before it and the nearest control after it both pass for that compound.
2. No number is ever given outside the range of the calibrants that made the line. Such a result is marked too high or too low.
3. A vial with no internal standard peak gets no number, passes as no control and has no part in the line.
4. A control passes exactly when it reads within the analyst's tolerance.
5. Every rejection states its cause, and a sample with nothing against it is never withheld.
6. A number is what the calibrants' line gives for that vial's own ratio.
7. A file that can't be understood gives no results at all. No row or column is skipped or guessed at.
