# Notes

## Open questions
- **May the program look at where standard error goes too?** With `--csv -o sums.csv 2> sums.csv`,
  the sums replace the file that the warnings go to, so they're lost, against rules 3, 4 and 13. It
  could be refused as it is for standard output, but that's the only stream that it may look at.

## Rules that must always hold
1. No count is lost or invented. A sum holds, in whole numbers, exactly the counts of the
   measurements in it, including those below and above its channels.
2. Each measurement's counts end up at their corrected energy, as nearly as whole numbers allow.
3. A rate is counts divided by the live time of just the measurements that were summed. If one
   of them didn't cover the window, I'm told. My choice of common channels never changes a rate.
4. A measurement without an acceptable reference, or whose drift is over the limit, at a known line
   or at any window or band that I chose, is never summed, and I'm told why.
5. No measurement enters a sum twice, however many files hold it, and even with another label.
   Under another label, it's known by its counts and times, if it holds 1,000 counts or more.
6. The order in which I name the files doesn't change a result.
7. A damaged file never gives a result, and my raw files are never overwritten.
8. With two bands, a straight background, however high or steep, is wholly taken off, apart from
   rounding and split channels.
9. A net rate never takes counts or live time from a measurement that missed any energy it needs.
10. Nothing is called detected unless its net is above its limit.
11. Every figure and verdict in the CSV of rates is the one that the report gives for the same files
    and options.
12. Whatever the names hold, a CSV reader finds seventeen cells in every row of the CSV of rates.
13. If a rate's repeats disagree by README.md's rule, I'm told, with or without `--csv`.

## Other rules
- A run is identified by its detector and start time. Identical copies count once. If copies differ
  in any way, a measurement is set aside and a reference is rejected.
- A measurement that matches any version of a run whose copies differ has the same counts as that
  run. One that matches a reference, or has more channels than the other, even empty ones, doesn't.
- If several reasons apply, the first of these is given: its copies differ, its live time, its
  nearest reference, the same counts, a moved scale, and a rejected reference on its other side.
- A measurement whose live time is zero, or above its real time, is set aside. A reference's live
  time isn't used.
- Where a channel is as wide as a peak, a peak that's split about evenly between two channels isn't
  found, so its reference is rejected.
- In the check for Kβ lines, a peak's height is taken above the mean of its two sides, and a peak at
  just 5% or 15% below a line counts.
- The time between runs is taken between their starts. Of two references that are equally near, the
  earlier is used. A reference may be in any of the files.
- If the nearest reference is rejected, a measurement is set aside even when a good one is further
  away, since the rejection may mean that the scale jumped.
- A reference whose copies differ counts as rejected on a measurement's other side too.
- A drift is worked out exactly from the fitted scales, and not from the report's rounded figures.
- The drift at a window or a band counts even for a measurement whose channels don't reach it.
- Sample names are compared exactly, so `core-17` and `Core-17` are two samples.
- A sample whose measurements were all set aside has no sum and no rates.
- A count that's split evenly between two channels goes to the lower one.
- A window that covers part of a measurement's channel gets that part of its counts. The counts
  below each of its ends are rounded for each measurement, and a half goes up.
- The mark "may be too low" changes no number and no exit code.
- Repeats are compared by the whole counts that each brings to the window, and by their exact rates.
- Windows may have the same name, unless a band or an overlap uses it. A window, a band or an
  overlap that's given twice counts as two, even if they're identical.
- A band may overlap another window, or that window's bands.
- FACTOR is read as an energy is, by its value, so `1e-3` and `0.1000000` are accepted.
- A net rate's `+/-` and limit are rounded from their exact values, and a half goes up.
- A verdict isn't marked when its bands hold few counts.
- One unreadable or damaged file stops the whole run. So does having no measurements at all, or an
  `--exclude` that matches no run.
- `--out` replaces any file but standard output's, or one that may be raw: its name ends in `.ore`
  (in either case), it begins with `ORES`, or it has a zero byte in its first 4,096. Without
  `--out`, no file is written.
- A hard or symbolic link to standard output's file is a name for it, and is refused. A stream's own
  name, such as `/dev/fd/1`, or a link straight to one, works as `/dev/stdout` does.
- In either CSV, a name that a spreadsheet would run as a formula gets a `'` before it.
- In the CSV of rates, only names are ever in quotes. If no sample has a sum, it's just the header.
- With `--csv`, rules 3, 4 and 13 are kept on standard error. Before the table is printed, it gets a
  line for each measurement that's set aside, and then for each mark on a rate. If those lines can't
  be written, the table isn't either, and the exit code is 3.
- `--out /dev/stdout` puts the sums on standard output even with `--csv`, ahead of the rates.
