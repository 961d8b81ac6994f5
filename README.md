# orespec

orespec combines a laboratory's repeated X-ray measurements of ore samples, and reports each
sample's count rate in the energy windows that you choose. It reads the `.ore` files that FORMAT.md
describes, which hold two kinds of run:
- A **measurement** is a sample's counts, in numbered energy channels.
- A **reference** is the counts from a standard whose lines have known energies.

A detector's energy scale drifts, so orespec works out the true scale from each reference's peaks.
It corrects each measurement by its nearest reference, moves the counts onto common channels, and
sums them by sample. A measurement that can't be trusted is **set aside**, with a reason. Rates are
per second of **live time**, the time in which the detector was able to count.

## Summing a day's measurements

From the top of this project, run:

    stet build -o tmp/orespec
    cd tmp
    python3 ../examples/simulate.py    # writes monday.ore and tuesday.ore
    ./orespec monday.ore -o sums.csv -w Fe=6.2:6.6 -w Cu=7.85:8.25

Each `-w` or `--window` gives a name and two energies in keV. The command saves the summed spectra
in sums.csv, and prints this report:

    Reference                  Verdict
    XRF1@2027-01-04T08:00:00Z  accepted: offset 9.9 eV, gain 19.8001 eV
    XRF1@2027-01-04T11:00:00Z  accepted: offset 49.6 eV, gain 20.2011 eV
    XRF1@2027-01-04T14:00:00Z  rejected: no clear peak near 4.511 keV

    Sample   Measurement                Outcome
    core-17  XRF1@2027-01-04T08:05:00Z  summed using XRF1@2027-01-04T08:00:00Z
    core-17  XRF1@2027-01-04T11:05:00Z  summed using XRF1@2027-01-04T11:00:00Z
    core-17  XRF1@2027-01-04T14:05:00Z  set aside: nearest reference XRF1@2027-01-04T14:00:00Z was rejected
    core-18  XRF1@2027-01-04T08:10:00Z  summed using XRF1@2027-01-04T08:00:00Z
    core-18  XRF1@2027-01-04T11:10:00Z  summed using XRF1@2027-01-04T11:00:00Z
    core-18  XRF1@2027-01-04T14:10:00Z  set aside: nearest reference XRF1@2027-01-04T14:00:00Z was rejected

    Sample   Summed  Live s  Below  Inside  Above   Total
    core-17       2  93.000      0  133098     25  133123
    core-18       2  93.000      0   74247     32   74279

    Sample   Window  keV        Counts  Per live s     +/-
    core-17  Fe      6.2-6.6     84168    905.0323  3.1195
    core-17  Cu      7.85-8.25   23443    252.0753  1.6464
    core-18  Fe      6.2-6.6     37578    404.0645  2.0844
    core-18  Cu      7.85-8.25     421      4.5269  0.2206

The last table has the rates, and `+/-` is one standard deviation of counting noise. A run is named
by its detector and start time, and `--exclude DETECTOR@TIME` leaves out one that you know to be
spoiled.

| Exit code | Meaning |
|-|-|
| 0 | Every measurement was summed. |
| 1 | The results were written, but some measurements were set aside, as two are in this example. |
| 2 | An option or a file was bad, and nothing was written. |
| 3 | The sums, the report, or the CSV of rates or its warnings couldn't be written. |

The rest of this page covers [which measurements are summed](#which-measurements-are-summed),
[marks on a rate](#marks-on-a-rate), [the saved sums](#the-saved-sums), [net rates](#net-rates),
[the rates as CSV](#the-rates-as-csv), [the program's limits](#limits), and
[what is proved](#what-is-proved-and-what-is-only-tested).

## Which measurements are summed

A measurement uses the reference nearest in time that has its detector and calibration, so excluding
that one lets the next nearest serve. The measurement is set aside for the first of these reasons
that applies:
1. The records with its detector and start time differ. Identical ones count once.
2. Its live time is zero, or above its real time.
3. It has no reference within `--max-age` (8h), or the nearest one is rejected.
4. It has a copy under another label.
5. Its drift toward an accepted reference is over `--max-drift` (0.03 keV).
6. Its drift toward a rejected reference is over that limit.

### Accepting a reference

A reference is accepted if its records agree, and it passes these checks:
1. It lists at least two known lines.
2. Each line has exactly one peak of its own within `--max-shift` (0.25 keV). A peak has to rise
   more than eight standard deviations above both its sides.
3. A straight line fitted to the peaks misses none by more than `--max-residual` (0.02 keV), and has
   a gain within 5% of the calibration's.
4. The peaks are strong enough, and far enough apart, to give that gain to 0.25% (one standard
   deviation). If they aren't, count for longer, or list a line that's further from the others.
5. Its peaks don't look like Kβ lines, which lie on the known Kα lines if the gain is about 11% too
   high. They look so if every line has a peak from 5% to 15% below it, on the fitted scale, that
   stands more than twice as high above its sides as the line's own. So if you list only Kβ lines, a
   good reference will be rejected.

### Copies under another label

Two measurements with different detectors or start times are copies if they have the same real time,
live time and counts, channel for channel, and hold at least 1,000 counts each. Nothing shows which
label is right, so you choose one by excluding the others. One that's set aside for another reason
still counts as a copy.

### Drift

A measurement's reference is compared with the nearest accepted one on the measurement's other side
in time. That one too must have its detector and calibration, and be within `--max-age` of it.
- The **movement** is the most that the other's scale puts an energy from where the first one's
  scale has it. It's taken at the first one's known lines, and at both ends of every window and
  [band](#net-rates).
- The **drift** is the movement, times the measurement's time from its reference, divided by the
  time between the two references.

So a window or a band can change what's summed. One that's far from the known lines can set a
measurement aside, which leaves it out of all its sample's rates, and of the saved sums too.

A large jump gets a reference rejected. So if the nearest such reference on the other side is a
rejected one, that counts as a movement of `--max-shift`. If you know that it was rejected for
another cause, such as a closed shutter, exclude it.

## Marks on a rate

A rate can have either of these marks, or both in this order. Neither changes a number or the exit
code.
- **"may be too low"** means that the window reaches past the energies that one of the sample's
  summed measurements covered.
- **"repeats disagree: lowest RUN, highest RUN"** compares the summed measurements that do cover the
  window. Each one's share is their total counts there, divided in proportion to live time. The rate
  is marked if any one's counts differ from its exact share by more than a tenth of that share plus
  100. The two runs have the lowest and the highest rate, and a tie goes to the first by detector
  and then time. The files don't show which is right, so all stay in the sum until you exclude one.

## The saved sums

For each sample, the file that `-o` or `--out` names has a row for every common channel, and rows
called `below` and `above` for the counts outside them. `--start`, `--step` and `--channels` choose
those channels, which are otherwise 2,048 of 0.02 keV from 0. A window has to lie inside them, but
they never change its rate, which is taken from each measurement's own corrected channels.

`--out` is refused, with exit code 2, if it names either of these:
- A file that may be raw, since its name ends in `.ore`, it begins with `ORES`, or it has a zero
  byte in its first 4,096.
- The regular file that standard output goes to, by any name, as in `-o r.csv > r.csv`. To have both
  there, use `--out /dev/stdout`.

## Net rates

A rate counts everything in its window. A net rate takes off what isn't from the window's own
element, and says whether that element is detected. It has two options, which can be repeated in any
order. Each name in them has to match exactly one window.
- `-b` or `--background NAME=LOW:HIGH` gives a window a **band** that's free of lines. It's written
  and limited like a window. A window may have one band, or one on each side. A band may touch its
  own window but not overlap it, and windows may share bands.
- `--overlap NAME=OTHER:FACTOR` says that each net count in OTHER puts FACTOR counts in NAME. It's
  split at its first `=` and last `:`. FACTOR is above 0 and at most 10, with up to six decimals.
  Both windows need a band, and OTHER can't be the NAME of any overlap. NAME may have several
  OTHERs, each once.

In tuesday.ore, only core-20 has zinc, but a line of copper's reaches into zinc's window:

    ./orespec tuesday.ore -w Cu=7.85:8.25 -w Zn=8.45:8.85 \
      -b Cu=7.2:7.6 -b Cu=9.2:9.6 -b Zn=7.2:7.6 -b Zn=9.2:9.6 --overlap Zn=Cu:0.02777

The report gains a last table:

    Sample   Window  Used  Live s  Background   Overlap        Net      +/-   Limit
    blank    Cu         1  50.000    235.4770    0.0000    -1.6170   2.7144  8.2514  not detected
    blank    Zn         1  50.000    226.2250   -0.0449    -0.1601   2.6256  7.9690  not detected
    copper   Cu         1  50.000     77.9630    0.0000  8975.2970  13.4893  4.7922  detected
    copper   Zn         1  50.000     73.7750  249.2440     0.0010   2.7144  8.2338  not detected
    core-19  Cu         1  50.000    139.0120    0.0000  2993.8080   8.0151  6.3593  detected
    core-19  Zn         1  50.000    134.0200   83.1380     0.6620   2.4105  7.3138  not detected
    core-20  Cu         1  50.000    139.3695    0.0000  2991.0705   8.0123  6.3661  detected
    core-20  Zn         1  50.000    134.7075   83.0620    41.5105   2.5784  7.3267  detected

A row uses just the summed measurements that cover the window, its bands, and each OTHER with its
bands, so Used may be less than Summed. If there are none, the verdict is "not covered". The five
figures are worked out in counts, and shown per live second:
- **Background** is one band's counts per keV times the window's width. With two bands, the counts
  per keV come from the straight line between their middles, at the window's middle.
- **Overlap** is FACTOR times OTHER's net, even if that's negative, added over the OTHERs.
- **Net** is the window's counts less both.
- **+/-** is the square root of the variance. That's the window's counts, plus each band's counts
  times its weight in the background squared, plus each OTHER's variance times FACTOR squared.
- **Limit** is 4.5 + 3 × √(V + 2.25), where V is the variance less the net, or 0 if that's negative.

The verdict is "detected" if the net is above the limit, "too much taken off" if it's below minus
the limit, and otherwise "not detected". It's decided before any rounding, and changes no exit code.

### Getting FACTOR

Measure a pure standard of OTHER's element, with none of NAME's. Run it with the windows and bands
that you'll use for your samples, and no `--overlap`. FACTOR is its Net in NAME divided by its Net
in OTHER. Above, the standard is `copper`, and 249.2450 / 8975.2970 gives 0.02777. Get it again if
you change a window, a band or the detector. Give the standard a long count, since FACTOR's own
error isn't in `+/-` or the limit.

## The rates as CSV

With `--csv`, standard output holds one CSV table for a database, in place of the report. It needs
at least one window, and doesn't change what `--out` saves.

    ./orespec monday.ore --csv -w Fe=6.2:6.6 -w Cu=7.85:8.25 \
      -b Cu=7.2:7.6 -b Cu=9.2:9.6 > rates.csv

rates.csv has a row for each row of the report's table of rates, in the same order:

    sample,window,from_kev,to_kev,summed,live_seconds,counts,rate,rate_sd,net_used,net_live_seconds,background,overlap,net,net_sd,limit,verdict
    core-17,Fe,6.2,6.6,2,93.000,84168,905.0323,3.1195,,,,,,,,
    core-17,Cu,7.85,8.25,2,93.000,23443,252.0753,1.6464,2,93.000,4.6962,0.0000,247.3790,1.6551,0.8945,detected
    core-18,Fe,6.2,6.6,2,93.000,37578,404.0645,2.0844,,,,,,,,
    core-18,Cu,7.85,8.25,2,93.000,421,4.5269,0.2206,2,93.000,4.6828,0.0000,-0.1559,0.2783,0.8938,not detected

| Columns | What they hold |
|-|-|
| `sample`, `window`, `from_kev`, `to_kev` | The two names, and the window's ends |
| `summed`, `live_seconds` | How many measurements were summed, and their live time |
| `counts`, `rate`, `rate_sd` | Their counts in the window, those per live second, and the `+/-` |
| `net_used`, `net_live_seconds` | How many measurements the net rate used, and their live time |
| `background`, `overlap`, `net`, `net_sd`, `limit` | The net rate's five figures, where `net_sd` is its `+/-` |
| `verdict` | The net rate's verdict |

Numbers are written as in the report. The last eight cells are empty for a window with no band, and
the five figures are empty if the verdict is "not covered".

In either CSV, a name may be in quotes, and one that a spreadsheet would run as a formula gets a
`'`, so `-80 mesh` is imported as `'-80 mesh`. That can happen inside a name too, after a `,` or a
`;`, so `core-17,-80 mesh` is imported as `core-17,'-80 mesh`. And `'-80 mesh` gains a second `'`.

**Read standard error before you import the table.** The table has no cell for a measurement that's
set aside or for a mark, so each gets a warning there. This example gives two, and exit code 1:

    orespec: core-17: XRF1@2027-01-04T14:05:00Z was set aside: nearest reference XRF1@2027-01-04T14:00:00Z was rejected
    orespec: core-18: XRF1@2027-01-04T14:10:00Z was set aside: nearest reference XRF1@2027-01-04T14:00:00Z was rejected

A script has to look for the warnings on marks, which have these forms:

    orespec: SAMPLE: the rate in Fe=6.2:6.6 may be too low: not covered by 1 of 3 measurements
    orespec: SAMPLE: in Fe=6.2:6.6, repeats disagree: lowest RUN, highest RUN

To see why a reference was rejected, run the command again without `--csv`.

## Limits

The program gives no warning of anything in this section.

### A wrong scale can be accepted
- With just two known lines, an unlisted line that overlaps one of them can shift the scale. List
  three or more if you can.
- Kβ peaks pass their check if even one line has no high peak below it. Its Kα peak may be absorbed,
  cut off or merged with another, or the line may have been paired with another element's peak. It
  helps to list the highest line's Kβ as a known line too.
- References aren't compared for the same counts, so one that's exported again with another start
  time serves at both times. It can give a stale scale or hide a movement, so that counts land at
  the wrong energies, and rates and verdicts are wrong. If you know of one, exclude it.

### Some drift passes
The files can't say when a scale moved, or how far it had at a rejected reference.
- A jump passes if the measurement is close in time to its reference. With a rejected one on the
  other side, a jump of any size passes in the nearest 12% of the time between them, by default.
- Any jump passes if there's no reference on the other side within `--max-age`.
- A scale can move and come back between two references.
- A run's time is taken from its start, so drift during a long run isn't seen. A four-hour run that
  began just after its reference read 792 counts a second for 900.
- Drift isn't judged beyond all the known lines, windows and bands, though the saved sums have those
  energies.
- A scale can be wrong at a window in both references alike, as when the detector isn't linear.

### Some copies are summed twice
A copy isn't noticed if it's too faint, or is padded with empty channels. Nor are runs that overlap
in time on one detector, such as a partial export and the full one with another start. The counts
and live time are then too high and `+/-` is too low, though the rate stays about right.

### A spoiled repeat can go unmarked
- It may be the only run to cover the window, or all the runs may be spoiled alike.
- It may differ too little. Of two equally long runs, one may be 18% below the other, or more if
  they're faint. One with no counts at all passes beside one with up to 222.
- It may be spoiled only outside your windows, as in a band. A net rate has no mark of its own, so
  look at the rates of its window and of each OTHER.

### A verdict can be wrong
- A line in a band is taken for background, so too much comes off, and an element can be missed.
- A curved background isn't followed, so too much or too little comes off. One band doesn't even
  follow a slope, and an error in OTHER's background carries over into NAME.
- An overlap that you didn't name stays in the net, so an absent element can be detected. Without
  `--overlap`, core-19 shows 83.8 counts a second of zinc.
- A narrow band with only a few counts can read low by chance, which lowers the limit too. If a
  window has about 10 counts of background, and its one band is a quarter as wide, an absent element
  is detected 4% of the time. If you can, make each band as wide as its window.
- Shared bands count as independent, so the limit can be too low. With two OTHERs that share two
  narrow bands, and FACTORs of 1, an absent element was detected about four times as often.

### Roundings add up over many faint runs
Each measurement is rounded to whole counts by itself, and the errors can add up in a channel, a
rate or a net rate. Very many faint runs can make false spikes that are one channel wide, and `+/-`
and the limit don't allow for them. With 3,000 runs of about half a count in each channel, an absent
element can be detected more often than not. Fewer, longer runs avoid it.

### Options, files and size
- Two windows in one `-w` are read as one. `-w Fe=6.2:6.6,Cu=7.85:8.25` gives just copper's rate,
  under the name `Fe=6.2:6.6,Cu`.
- A year of runs is slow. With a run each minute, it has taken 35 s with a reference each hour, and
  229 s with one every ten minutes. And 20,000 samples with `--channels 65536` take 10 GB of memory.
- The saved sums don't mark channels that some measurements didn't reach, and give the whole live
  time for them too.
- The program doesn't look at where standard error goes, so `-o r.csv 2> r.csv` loses what's written
  there.
- The check of `--out` can't see a file that another program puts there afterward, or know a raw
  file that has lost all three signs.

## What is proved, and what is only tested

The proofs are about the values in memory, after the files are read and before the text is written.
They say what holds if the program gives a result, and not that it always gives one. Indexes, ranges
and arithmetic that the compiler couldn't show to be safe are checked as the program runs, and it
isn't proved that those checks never stop it.

`stet prove` checks the proofs, and `stet test --scripts` runs the tests.

### Proved

**Counts and rates**
- A sum's channels, with its counts below and above, add up to exactly the counts that were read for
  its measurements. Each of them is those measurements' moved counts added together, each on the
  scale of its own reference.
- When a measurement is moved, its counts below each common edge are within half a count of the
  exact figure, taking counts to be spread evenly across each original channel.
- A window's counts are each summed measurement's counts below its top less those below its bottom,
  each to the nearest count, added up. For a window of whole common channels, that's the same as
  adding up those channels.
- A rate is those counts divided by the summed measurements' live time, to the nearest 0.0001.
- The measurements that don't cover a window are counted correctly. A rate has each mark just when
  its rule applies, and its last cell begins with its first mark and ends with its last.

**Which runs are used**
- Every named file is read, and what's combined is just the runs that were decoded, less those
  excluded. The channels and limits are the ones in the options, and so are the windows and bands at
  which drift is judged.
- Just the references among those runs are judged. One is accepted only if its records agree, and
  the peaks that were found and the scale that was fitted pass every check but the fourth.
- A measurement is summed if and only if none of the six reasons applies. Its drift is worked out
  from the fitted scales, and if that's within the limit at a window's ends, it is all the way
  across.
- A sum holds all its sample's accepted measurements, each once, and no others. None of them has a
  copy under another label that wasn't excluded.
- Every measurement has an outcome, and those called summed are just the ones in the sums. One
  that's set aside has a true reason, and the last three are given only if no earlier one applies.
  They name the first other copy, the two references in order, or the rejected reference that's
  nearest on the other side.
- The report's words for a measurement rightly begin with "summed" or "set aside", and those for a
  reference with "accepted" or "rejected". Once the results are written, the exit code is rightly 0
  or 1.

**Net rates**
- Counts and live time are gathered from just the summed measurements that cover all that a net rate
  needs. A band's counts are taken as a window's are.
- If two bands' counts lie exactly on a straight background, however high or steep, the background
  that's worked out is exactly what it puts in the window. If the window holds nothing else, nothing
  is left once it's taken off.
- For the net and variance that were worked out, the verdict follows its rule. What's detected is
  more than nine counts, and more than three of its own standard deviations.

**The CSV of rates**
- There's a warning for every measurement that's set aside, and for every mark. No table is printed
  if the step that writes them reports a failure.
- There are seventeen columns, and each row has fifteen values besides its two names.

**Files**
- A file gives runs only if its signature, version and checksum are right. Nothing is saved or
  reported after a file has been refused.
- The only write to a file is the saving of the sums, and it comes after a check of that path. The
  check passes no file with a sign of being raw. It passes a regular file only if that was found to
  differ from standard output's, or the path is a symbolic link.

### Only tested

- **Input:** Reading the command line, its defaults and a file's records is only tested. So is that
  good files give a result at all, that their order doesn't matter, and that exit codes 2 and 3 are
  given when they should be.
- **References:** Finding the peaks and their heights, fitting the scale, the fourth check, and that
  a good reference is accepted are only tested.
- **Net rates** aren't proved from start to finish. Giving each window the bands and overlaps that
  you named, using the right counts for each row, the background from one band, the overlap, the
  net, its variance and the rounding are only tested. Net rates match what a simulated detector was
  shown, and scatter as `+/-` says.
- **What's written:** A rate's `+/-`, the two runs that a mark names, the rest of the wording, and
  the printing of every figure, mark and warning are only tested. test/plain_model.py compares the
  saved sums and the report with a model in exact fractions.
- **The CSV of rates:** That script also checks, on 500 drawn days, that `--csv` gives the report's
  figures, verdicts and warnings, and the same sums and exit code. That a CSV reader finds seventeen
  cells, whatever the names hold, is only tested.
- **Saving:** Finding standard output's file, that a link to it is refused, that a link to the
  stream replaces nothing, and that a crash leaves the old sums or the new ones are only tested.
