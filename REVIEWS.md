# Reviews

## 2027-01-06, of ee96fdc
No bug was found.

### What was tried
All of it went through the built program.
- The 21 given cases, and 12,000 generated runs against a model that was written for this review. They had ties, readings exactly at a tolerance or an end of the range, each weight, rejected and excluded vials, missing peaks, shuffled columns, quoted names, blank rows, CR LF and byte-order marks. Every `--csv` cell, fitted line and exit code matched. Changing the excluded vials' areas changed no byte of either report.
- Odd reasons, headings, numbers and options: formulas, control characters, stray quotes, unusual spaces, and compounds whose names contain one another's or a heading's.
- A file given twice over, cut short, or reached by a link or a pipe; the report fed back in; a full disk; and a closed output.
- Large runs. 200,000 vials by 5 compounds took 6 s and 640 MB. With both options, 425 vials by 200 compounds took 1.5 s, and 100 vials by 500 compounds, with 24 calibrants and 15-digit numbers, took 18 s.

### For the owner to decide
These aren't counted as bugs, but could hurt a user. The worst is first. Each example adds rows to this file, and is run with `--tolerance 10`. The line is ratio = concentration, and Q3 stands for the row `Q3,control,100,500,5,`.

    vial,type,internal standard,a area,a known,exclusion reason
    C1,calibrant,100,100,1,
    C2,calibrant,100,1000,10,
    Q1,control,100,500,5,
    S1,sample,100,300,,

1. **Should excluding a failed control release its samples?** After `Q2,control,100,900,5,` and Q3, S1 is `invalid`, since Q2 reads 80% high. Give Q2 any reason, even `no`, and S1 is `valid` at 3 with exit code 0. Nothing in the report shows that Q2 would have failed. NOTES.md already asks this, and README.md warns of it.
2. **Should a trace of internal standard count as a peak?** After `S2,sample,0.01,0.03,,` and Q3, S2 is `valid` at 3, though its standard is a ten-thousandth of the others', as after a failed injection. SPEC.md voids only a missing peak.
3. **Should a file that ends without a line break be accepted?** If the last row is `Q2,control,100,500,5,wrong vial`, S1 is `invalid`. If the file is cut short after that row's last comma, Q2 passes and S1 is `valid`, with exit code 0 and no warning. Some sound files end that way too.
4. **Should a reason be allowed both a comma and a line break?** A properly quoted `cap cracked, leaked` with `rerun` on a second line gets the whole file refused, with "a quote isn't closed on its line". NOTES.md has this rule, but the ticket and README.md say "any text", and an analyst who typed it in a spreadsheet sees no quote to mend.
5. **Should a lone CR count as a line break in that rule?** Add `S2,sample,100,300,,"`, ended by a lone CR, then `Q2,control,100,900,5,"` and Q3. The two ditto marks turn the failed Q2 into S2's reason, and S1 is `valid`. This needs mixed line endings, so it's unlikely. With LF, the file is refused.
6. **Should `--csv` put a ' inside a reason?** `spoiled:` with `- cap cracked` on a second line comes out with `'- cap cracked`. NOTES.md mentions only a ' in front of a name.

Two gaps that the owner has already accepted are as described. Controls of 500 can vouch for a range of 1 to 10. With README.md's bad lowest calibrant and controls of 100, a sample of 2.5 is `valid` at 1.5253.

### What's called proved
In a scratch copy, all 133 claims were still proved with slips that put each result in the next vial's row, left compounds out of `--csv`, and gave exit code 0 with samples withheld. The last is possible because the claim and the code share `Role.vial_type`, which has no claim. The committed program has none of these slips, but README.md should call those jobs only tested.

## 2027-01-06, of bca16e1
No bug was found. The code is the same as above, so this review looked where that one didn't. It didn't check what's called proved.

### What was tried
All of it went through the built program.
- Every text of up to five characters from `a`, quote, space, comma, LF and CR, as a name, as a reason and at the file's end. In all 27,993 files, the refusals, line numbers, names and reasons matched a separate reader's.
- 4,000 runs with odd names for compounds and vials, beside negative deviations and a failed control. Both reports kept their rows, and no deviation got a '.
- 6,000 runs against a new model, with numbers next to powers of 2 and 10, very narrow ranges, rounding ties, each weight and rejected calibrants. Every line, number, deviation, status and exit code matched, and each row of the tables matched its row in `--csv`.
- SIGINT, SIGTERM and SIGHUP while reading, fitting and writing; pipes that stall for 70 s or don't block; closed streams; a limit on the output's size; and a file that's replaced, emptied or deleted while its report is printed.
- Other spellings of the options, empty values, odd file names, UTF-16, and lines that end in CR or CR CR LF.
- Many calibrants and many compounds together. With a calibrant tolerance, 200 compounds by 425 vials, with 40 or 60 calibrants and 17-digit areas, took 7 to 10 s. Without one, 20,000 compounds by 29 vials took 1.3 s.

### For the owner to decide
These aren't counted as bugs, and the six above are still open. The worst is first. Each example is run with `--tolerance 10`, and all but the first add rows to the file above.

7. **Should a peak far smaller than any calibrant's get a number?** Here only C4 is off, by 4%. S1's peak is a thousandth of the lowest calibrant's, yet it's `valid` at 1.38236, since the unweighted line puts even a ratio of 0 inside the range. So no peak, however small, is `too low`. That follows the rules, but it's the harm that blanks were left out to prevent, and README.md warns only that low controls fail. With `--weight 1/x`, S1 is `too low`.

       vial,type,internal standard,a area,a known
       C1,calibrant,100,100,1
       C2,calibrant,100,1000,10
       C3,calibrant,100,10000,100
       C4,calibrant,100,104000,1000
       Q1,control,100,10000,100
       S1,sample,100,0.1,
       Q2,control,100,10000,100

8. **Should a reason that can't be seen exclude a vial?** Add the failing `Q2,control,100,900,5,` with only U+200B, U+200E or U+FEFF as its reason, as pasted text can leave, and then Q3. The cell looks empty, but Q2 is `excluded by the analyst ()`, and S1 is `valid` with exit code 0.
9. **Should `--csv` put a ' inside a name?** Question 6 also applies to ordinary names on one line. The vial `"WT,+DMSO"` comes out as `WT,'+DMSO`, and the compound `(+,-)-catechin` as `(+,'-)-catechin`. That protects a spreadsheet that's set to another separator. But a program that matches results by name will miss these, even if it strips the ' in front that NOTES.md describes.
10. **Should a blank with a large peak be pointed out?** After Q3, add `B,calibrant,100,300,0,`. This blank has the same ratio as S1, so all of S1's 3 could be contamination. S1 is `valid`, as the ticket on blanks requires, but B's row looks just like a clean blank's.
11. **Should two compounds' names be allowed to differ only in case?** `n-butylaniline` and `N-butylaniline` are different compounds, but a file with both is refused for having a column twice. NOTES.md's "any case" implies this, and renaming one gets round it.
