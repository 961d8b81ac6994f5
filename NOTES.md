# Notes

## Open questions
- **Should a verdict be marked when its bands hold very few counts?** It isn't. The limit takes the
  bands' counts at face value, so a band that reads low by chance raises the net and lowers the
  limit. With about 10 counts of background in the window, an absent element is detected 4% of the
  time if its one band is a quarter as wide, and 23% if it's a tenth. At equal widths, it's at most
  about 0.13%. README.md advises wide bands.

## Rules that must always hold
1. No count is lost or invented. A sum holds, in whole numbers, exactly the counts of the
   measurements in it, including those below and above its channels.
2. Each measurement's counts end up at their corrected energy, as nearly as whole numbers allow.
3. A rate is counts divided by the live time of just the measurements that were summed. If one
   of them didn't cover the window, I'm told. My choice of common channels never changes a rate.
4. A measurement without an acceptable reference, or whose drift is over the limit, is never summed,
   and I'm told why.
5. No measurement enters a sum twice, however many files hold it, and even with another label.
   Under another label, it's known by its counts and times, if it holds 1,000 counts or more.
6. The order in which I name the files doesn't change a result.
7. A damaged file never gives a result, and my raw files are never overwritten.
8. With two bands, a straight background, however high or steep, is wholly taken off, apart from
   rounding and split channels.
9. A net rate never takes counts or live time from a measurement that missed any energy it needs.
10. Nothing is called detected unless its net is above its limit.

## Other rules
- A run is identified by its detector and start time. Identical copies count once. If copies differ
  in any way, a measurement is set aside and a reference is rejected.
- A measurement that matches any version of a run whose copies differ has the same counts as that
  run. One that matches a reference, or has more channels than the other, even empty ones, doesn't.
- If several reasons apply, the first of these is given: its copies differ, its live time, its
  nearest reference, the same counts, and a moved scale.
- A measurement whose live time is zero, or above its real time, is set aside. A reference's live
  time isn't used.
- Where a channel is as wide as a peak, a peak that's split about evenly between two channels isn't
  found, so its reference is rejected.
- The time between runs is taken between their starts. Of two references that are equally near, the
  earlier is used. A reference may be in any of the files.
- If the nearest reference is rejected, a measurement is set aside even when a good one is further
  away, since the rejection may mean that the scale jumped. On the other side, a rejected one is
  passed over.
- A drift is worked out exactly from the fitted scales, and not from the report's rounded figures.
- Sample names are compared exactly, so `core-17` and `Core-17` are two samples.
- A sample whose measurements were all set aside has no sum and no rates.
- A count that's split evenly between two channels goes to the lower one.
- A window that covers part of a measurement's channel gets that part of its counts. The counts
  below each of its ends are rounded for each measurement, and a half goes up.
- The mark "may be too low" changes no number and no exit code.
- Windows may have the same name, unless a band or an overlap uses it. A window, a band or an
  overlap that's given twice counts as two, even if they're identical.
- A band may overlap another window, or that window's bands.
- FACTOR is read as an energy is, by its value, so `1e-3` and `0.1000000` are accepted.
- A net rate's `+/-` and limit are rounded from their exact values, and a half goes up.
- One unreadable or damaged file stops the whole run. So does having no measurements at all, or an
  `--exclude` that matches no run.
- `--out` replaces any file but one that may be raw: its name ends in `.ore` (in either case), it
  begins with `ORES`, or it has a zero byte in its first 4,096. Without `--out`, only the report is
  written.
- In the CSV, a sample name that a spreadsheet would run as a formula gets a `'` before it.
