# Reviews

## 2027-01-09, at 3098905 (a second review after `--csv`)

**One bug found.** This review looked where the one below didn't.

### Bug: a reference's Kβ peaks are taken for its known lines, and it's accepted
Each Kα line of a real standard has a weaker Kβ line, about 11% higher. Here a standard of iron,
copper and molybdenum has those, and the detector's true gain is 12% above its calibration's.

**Input.** Run this with examples/ on Python's path:

    import random
    from simulate import *
    rng, gain = random.Random(1), 0.0224
    standard = {6.404: 500, 7.058: 70, 8.048: 500, 8.905: 70, 17.479: 500, 19.608: 70}
    iron = {6.404: 900, 7.058: 126}
    save("beta.ore", [
        calibration("XRF1", 0, 0.02, 0.16),
        reference([6.404, 8.048, 17.479], 0, 50_000, detect(rng, standard, 50_000, 0, gain)),
        measurement("core", 5, 50_000, detect(rng, iron, 50_000, 0, gain)),
    ])

and then `orespec beta.ore -w Fe=6.2:6.6 -w Mn=5.7:6.1 -b Mn=5:5.4 -b Mn=7.4:7.8`.

**The right answer.** The reference is rejected and the measurement set aside, with exit code 1, as
happens when the gain is 2%, 5%, 10% or 14% too high. None of the known lines' peaks is within
`--max-shift`, and the gain is far past the 5% allowed. If it's summed, iron has to read about 900/s.
SPEC.md says that the known peaks are found, and rule 2 in NOTES.md that counts end up at their
corrected energy.

**What it did.** It said "accepted: offset 184.7 eV, gain 19.7601 eV", where the truth is 0 and
22.4 eV, and gave exit code 0 with no warning. Iron read 135/s, and its peak was saved at 5.83 keV.
Manganese, which is absent, was "detected" at 894/s.

**How far it goes.**
- It happens from 11% to 13%, on all 300 seeds at 12%, and with manganese, copper and zirconium too.
  With just iron and copper, it happens from 8% to 14%. Four other sets of three or four lines were
  almost never fooled.
- Good references four hours before and after don't catch it, for a measurement five minutes from
  the bad one. Listing 19.608 keV as a known line does.
- The wrong peaks pass README.md's four checks, so no claim is false. I count it as a bug since it
  isn't a gap that you've accepted: README.md warns only of an overlap when there are just two lines.

### What else was tried, on the built program
- **Figures:** 21,612 rows of rates and net rates, from 3,000 drawn days with up to three detectors,
  all matched a new exact model that was written from the tickets.
- **Options:** 42 forms of `--max-age`, 23 of a window, and repeated options. 49 runs with odd
  detectors, and times from 1970 to 9999, went from the report back into `--exclude`.
- **Paths:** 24 forms of `--out`, with `..`, a last slash, or a dangling or looping link. No raw file
  was changed. Inputs with odd or non-UTF-8 names, and through linked folders, were read.
- **Size:** 60,000 files take 4 s, 10,000 `--exclude`s 1 s, and 20,000 samples with 40 net rates 5 s.
  One file of 4.3 GB takes 21 s and 8 GB of memory, and its total is exact.

### For the owner to decide
These follow the rules as written, but could hurt a user. The worst is first. All give exit code 0
and no warning, unless it says otherwise. Iron's true rate is 900/s.

1. **Drift during a long run isn't seen,** since time is taken from a run's start (NOTES.md). Take
   references at 08:00 and 12:04, and an offset that rises steadily by 0.2 keV between them. A
   four-hour run from 08:02 is summed, and iron reads 792 ± 0.25/s. A one-minute run at its middle
   is set aside. Should drift be judged at a run's middle, or its end?
2. **A spoiled repeat is summed.** With one good run and one that has no counts at all, iron reads
   456 ± 2/s. If the second is good, but gives 50 ms live in 60 s, it reads 1,807 ± 6/s. Should
   repeats that disagree so far give a warning?
3. **Shared bands can make the limit too low,** since they count as independent (README.md). With two
   OTHERs that share two bands half as wide as their windows, and FACTORs of 1, an absent element was
   detected in 72 of 20,000 blanks, against 19 with no overlap. Should README.md list that?
4. **Two windows in one `-w` are read as one.** `-w Fe=6.2:6.6,Cu=7.85:8.25` gives just copper's rate,
   under the name `Fe=6.2:6.6,Cu`. Should that be refused?
5. **Runs far above your 20,000 measurements get slow.** A year of one-minute runs takes 35 s with a
   reference each hour, and 229 s with one every ten minutes. Separately, 20,000 samples with
   `--channels 65536` take 10 GB of memory, even without `--out`. Will you have runs of that size?

## 2027-01-09, at 16289ba (after `--csv`)

**No bug found.** In every case below, the program does what the tickets and NOTES.md ask.

### What was tried, on the built program
- **Names:** 19,607 made of quotes, separators and signs, and 40 odd ones as both sample and window.
  Every row had seventeen cells, no two names became one, and the 40 matched the file of sums.
- **Files:** repeated, conflicting, in each order, cut short, padded, joined end to end and piped
  in. Closed output streams, and `--out` aimed at a raw file through a descriptor.
- **Limits:** 3,000 files with extreme scales, times and counts, a third of them with changed bytes
  and a mended checksum. None gave a panic. Options at and past their limits.
- **References:** faint, strong, crowded, on a heavy background, and with a wrong resolution. An
  accepted scale was within 15 eV from 2 to 20 keV. With one of just two lines on the detector's low
  cut-off, it was up to 61 eV off.
- **Size:** 20,000 samples with `--out` take 6 s, and 50,000 measurements with a reference each 10 s.
- README.md's examples of net rates and `--csv`, and its 4% for a narrow band, are right.

### For the owner to decide
Each of these follows the rules as written, but could hurt a user. The worst is first. All give exit
code 0 and no warning, unless it says otherwise. The calibration is 0.02 keV a channel from 0, with
a resolution of 0.16 keV, and each sample's line has 900 counts a second.

1. **A large jump in the scale passes where a smaller one is caught.** Take references at 08:00 and
   12:00, and iron measured at 09:50, after a jump. At 0.2 keV, it's set aside. At 0.3 keV, the 12:00
   reference is rejected and passed over, so it's summed, and `Fe=6.2:6.6` reads 77/s. The report at
   least lists the rejected reference, but `--csv` says nothing of it. Should a rejected reference on
   the other side give a warning, or set the measurement aside?
2. **Many faint runs can make an absent element "detected".** Take 3,000 one-second runs of a blank,
   with about 0.45 counts a channel, whose true offset is 0.058 keV and gain 0.0202 keV. With
   `-w Zn=8.45:8.85 -b Zn=7.2:7.6 -b Zn=9.2:9.6`, zinc was detected in 28 of 40 trials (as in a net
   of 0.3179 against a limit of 0.2013). The same counts as one long run were never detected. It's
   rarer with 1,000 runs, and wasn't seen with 300. Rounding each measurement by itself was settled
   before there were verdicts. Should it stay for them?
3. **Drift is judged only at the reference's lines.** With lines at 4.511 and 6.404 keV, and a gain
   that rises steadily by 0.8% between references four hours apart, a measurement halfway is summed.
   Its tin line at 25.27 keV is 0.1 keV off, and `Sn=25.07:25.47` reads 809/s. If the gain rises 2.7%
   while the offset falls 0.15 keV, it reads 169/s. Should drift be judged at the windows too?
4. **An uncovered rate looks sound in the CSV** (the open question in NOTES.md). If one of two
   measurements stops at 5.12 keV, iron reads 448/s, and only standard error says that it may be low.
5. **Overlapping runs, and padded copies, are both summed.** A 30 s export of a run, and its full
   60 s export whose start is 1 ms later, both enter the sum, though one detector can't count both.
   So do a run and its copy with another start and empty channels added. The rate stays about right,
   but the counts and live time are too high, and `+/-` is too low.
6. **A name can gain a `'` in its middle.** `core-17,-80 mesh` is imported as `core-17,'-80 mesh`,
   and likewise after a `;`. `'-80 mesh` becomes `''-80 mesh`. Both CSVs agree, but NOTES.md and
   README.md tell only of a `'` before a formula, and such a name may not match the database's.
7. **`--csv -o rates.csv > rates.csv` loses the rates.** The file ends up with just the sums. Should
   that be refused?

These gaps, which you've already accepted, are as README.md describes them. Iron reads about 470/s
after a 0.2 keV jump that's close to a reference, has no reference on its other side, or is hidden by
a copied reference. An unlisted line 0.1 keV from one of just two makes a line at 17.5 keV read
577/s. A copy with 694 counts is summed twice. A narrow band detects an absent element 4.5% of the
time.
