# Notes

## Rules that must always hold
1. No count is lost or invented. A sum holds, in whole numbers, exactly the counts of the
   measurements in it, including those below and above its channels.
2. Each measurement's counts end up at their corrected energy, as nearly as whole numbers allow.
3. A rate is counts divided by the live time of just the measurements that were summed, and my
   choice of common channels never changes it. If one of them didn't cover the window, or they
   disagree by README.md's rule, I'm told.
4. A measurement without an acceptable reference, or whose drift is over the limit, at a known line
   or at any window or band that I chose, is never summed, and I'm told why.
5. No measurement enters a sum twice, however many files hold it, and even with another label.
   Under another label, it's known by its counts and times, if it holds 1,000 counts or more.
6. The order in which I name the files doesn't change a result.
7. A damaged file never gives a result, and my raw files are never overwritten.
8. With two bands, a straight background, however high or steep, is wholly taken off, apart from
   rounding and split channels.
9. A net rate never takes counts or live time from a measurement that missed any energy it needs.
10. Nothing is called detected unless its net is above its limit.
11. Every figure and verdict in the CSV of rates is the one that the report gives for the same files
    and options.
12. Whatever the names hold, a CSV reader finds seventeen cells in every row of the CSV of rates.

Rules 3 and 4 hold with or without `--csv`. A line that's written to standard error counts as
telling me, wherever that goes.

## Other rules
**Runs and references**
- A reference whose copies differ counts as rejected on a measurement's other side too.
- A measurement that matches any version of a run whose copies differ has the same counts as that
  run. One that matches a reference doesn't.
- A reference may be in any of the files, and its live time isn't used. Of two that are equally
  near, the earlier is used.
- Where a channel is as wide as a peak, a peak that's split about evenly between two channels isn't
  found, so its reference is rejected.
- In the check for Kβ lines, a peak's height is taken above the mean of its two sides, and a peak at
  just 5% or 15% below a line counts.
- A drift is worked out exactly, and not from the report's rounded figures. It counts at a window or
  a band even for a measurement whose channels don't reach that far.

**Sums and rates**
- Sample names are compared exactly, so `core-17` and `Core-17` are two samples.
- A sample whose measurements were all set aside has no sum and no rates.
- A window that covers part of a measurement's channel gets that part of its counts.
- A half goes up, in a measurement's counts below a channel's edge or a window's end, and in a net
  rate's `+/-` and limit, which are rounded from their exact values. So a count that's split evenly
  between two channels goes to the lower one.
- Repeats are compared by the whole counts that each brings to the window, and by their exact rates.

**Options**
- Windows may have the same name, unless a band or an overlap uses it. A window, a band or an
  overlap that's given twice counts as two, even if they're identical.
- A band may overlap another window, or that window's bands.
- FACTOR is read as an energy is, by its value, so `1e-3` and `0.1000000` are accepted.
- One unreadable file stops the whole run. So does having no measurements at all, or an `--exclude`
  that matches no run.

**Output**
- Without `--out`, no file is written. With it, any file is replaced but those that README.md says
  are refused. The `.ore` at the end of a name may be in either case.
- A stream's own name, such as `/dev/fd/1`, or a link straight to one, works as `--out /dev/stdout`
  does. The sums then come first, even with `--csv`.
- In the CSV of rates, only names are ever in quotes. If no sample has a sum, it's just the header.
- With `--csv`, the warnings are written before the table: first those on measurements that are set
  aside, and then those on marked rates.
