# Reviews

## 2027-01-09, at 16289ba (after `--csv`)

**No bug found.** In every case below, the program does what the tickets and NOTES.md ask.

### What was tried, on the built program
- **Names:** 19,607 made of quotes, separators and signs, and 40 odd ones as both sample and window.
  Every row had seventeen cells, no two names became one, and the 40 matched the file of sums.
- **Files:** repeated, conflicting, in each order, cut short, padded, joined end to end and piped
  in. Closed output streams, and `--out` aimed at a raw file through a descriptor.
- **Limits:** 3,000 files with extreme scales, times and counts, a third of them with changed bytes
  and a mended checksum. None gave a panic. Options at and past their limits.
- **References:** faint, strong, crowded, on a heavy background, and with a wrong resolution. An
  accepted scale was within 15 eV from 2 to 20 keV. With one of just two lines on the detector's low
  cut-off, it was up to 61 eV off.
- **Size:** 20,000 samples with `--out` take 6 s, and 50,000 measurements with a reference each 10 s.
- README.md's examples of net rates and `--csv`, and its 4% for a narrow band, are right.

### For the owner to decide
Each of these follows the rules as written, but could hurt a user. The worst is first. All give exit
code 0 and no warning, unless it says otherwise. The calibration is 0.02 keV a channel from 0, with
a resolution of 0.16 keV, and each sample's line has 900 counts a second.

1. **A large jump in the scale passes where a smaller one is caught.** Take references at 08:00 and
   12:00, and iron measured at 09:50, after a jump. At 0.2 keV, it's set aside. At 0.3 keV, the 12:00
   reference is rejected and passed over, so it's summed, and `Fe=6.2:6.6` reads 77/s. The report at
   least lists the rejected reference, but `--csv` says nothing of it. Should a rejected reference on
   the other side give a warning, or set the measurement aside?
2. **Many faint runs can make an absent element "detected".** Take 3,000 one-second runs of a blank,
   with about 0.45 counts a channel, whose true offset is 0.058 keV and gain 0.0202 keV. With
   `-w Zn=8.45:8.85 -b Zn=7.2:7.6 -b Zn=9.2:9.6`, zinc was detected in 28 of 40 trials (as in a net
   of 0.3179 against a limit of 0.2013). The same counts as one long run were never detected. It's
   rarer with 1,000 runs, and wasn't seen with 300. Rounding each measurement by itself was settled
   before there were verdicts. Should it stay for them?
3. **Drift is judged only at the reference's lines.** With lines at 4.511 and 6.404 keV, and a gain
   that rises steadily by 0.8% between references four hours apart, a measurement halfway is summed.
   Its tin line at 25.27 keV is 0.1 keV off, and `Sn=25.07:25.47` reads 809/s. If the gain rises 2.7%
   while the offset falls 0.15 keV, it reads 169/s. Should drift be judged at the windows too?
4. **An uncovered rate looks sound in the CSV** (the open question in NOTES.md). If one of two
   measurements stops at 5.12 keV, iron reads 448/s, and only standard error says that it may be low.
5. **Overlapping runs, and padded copies, are both summed.** A 30 s export of a run, and its full
   60 s export whose start is 1 ms later, both enter the sum, though one detector can't count both.
   So do a run and its copy with another start and empty channels added. The rate stays about right,
   but the counts and live time are too high, and `+/-` is too low.
6. **A name can gain a `'` in its middle.** `core-17,-80 mesh` is imported as `core-17,'-80 mesh`,
   and likewise after a `;`. `'-80 mesh` becomes `''-80 mesh`. Both CSVs agree, but NOTES.md and
   README.md tell only of a `'` before a formula, and such a name may not match the database's.
7. **`--csv -o rates.csv > rates.csv` loses the rates.** The file ends up with just the sums. Should
   that be refused?

These gaps, which you've already accepted, are as README.md describes them. Iron reads about 470/s
after a 0.2 keV jump that's close to a reference, has no reference on its other side, or is hidden by
a copied reference. An unlisted line 0.1 keV from one of just two makes a line at 17.5 keV read
577/s. A copy with 694 counts is summed twice. A narrow band detects an absent element 4.5% of the
time.
