# Reviews

## 2027-01-06, of ee96fdc
No bug was found.

### What was tried
All of it went through the built program.
- The 21 given cases, and 12,000 generated runs against a model that was written for this review. They had ties, readings exactly at a tolerance or an end of the range, each weight, rejected and excluded vials, missing peaks, shuffled columns, quoted names, blank rows, CR LF and byte-order marks. Every `--csv` cell, fitted line and exit code matched. Changing the excluded vials' areas changed no byte of either report.
- Odd reasons, headings, numbers and options: formulas, control characters, stray quotes, unusual spaces, and compounds whose names contain one another's or a heading's.
- A file given twice over, cut short, or reached by a link or a pipe; the report fed back in; a full disk; and a closed output.
- Large runs. 200,000 vials by 5 compounds took 6 s and 640 MB. With both options, 425 vials by 200 compounds took 1.5 s, and 100 vials by 500 compounds, with 24 calibrants and 15-digit numbers, took 18 s.

### For the owner to decide
These aren't counted as bugs, but could hurt a user. The worst is first. Each example adds rows to this file, and is run with `--tolerance 10`. The line is ratio = concentration, and Q3 stands for the row `Q3,control,100,500,5,`.

    vial,type,internal standard,a area,a known,exclusion reason
    C1,calibrant,100,100,1,
    C2,calibrant,100,1000,10,
    Q1,control,100,500,5,
    S1,sample,100,300,,

1. **Should excluding a failed control release its samples?** After `Q2,control,100,900,5,` and Q3, S1 is `invalid`, since Q2 reads 80% high. Give Q2 any reason, even `no`, and S1 is `valid` at 3 with exit code 0. Nothing in the report shows that Q2 would have failed. NOTES.md already asks this, and README.md warns of it.
2. **Should a trace of internal standard count as a peak?** After `S2,sample,0.01,0.03,,` and Q3, S2 is `valid` at 3, though its standard is a ten-thousandth of the others', as after a failed injection. SPEC.md voids only a missing peak.
3. **Should a file that ends without a line break be accepted?** If the last row is `Q2,control,100,500,5,wrong vial`, S1 is `invalid`. If the file is cut short after that row's last comma, Q2 passes and S1 is `valid`, with exit code 0 and no warning. Some sound files end that way too.
4. **Should a reason be allowed both a comma and a line break?** A properly quoted `cap cracked, leaked` with `rerun` on a second line gets the whole file refused, with "a quote isn't closed on its line". NOTES.md has this rule, but the ticket and README.md say "any text", and an analyst who typed it in a spreadsheet sees no quote to mend.
5. **Should a lone CR count as a line break in that rule?** Add `S2,sample,100,300,,"`, ended by a lone CR, then `Q2,control,100,900,5,"` and Q3. The two ditto marks turn the failed Q2 into S2's reason, and S1 is `valid`. This needs mixed line endings, so it's unlikely. With LF, the file is refused.
6. **Should `--csv` put a ' inside a reason?** `spoiled:` with `- cap cracked` on a second line comes out with `'- cap cracked`. NOTES.md mentions only a ' in front of a name.

Two gaps that the owner has already accepted are as described. Controls of 500 can vouch for a range of 1 to 10. With README.md's bad lowest calibrant and controls of 100, a sample of 2.5 is `valid` at 1.5253.

### What's called proved
In a scratch copy, all 133 claims were still proved with slips that put each result in the next vial's row, left compounds out of `--csv`, and gave exit code 0 with samples withheld. The last is possible because the claim and the code share `Role.vial_type`, which has no claim. The committed program has none of these slips, but README.md should call those jobs only tested.
