# orespec

Combines repeated X-ray measurements of ore samples. It finds the known peaks in each reference,
corrects each measurement's energy scale, moves its counts onto common channels and sums them by
sample. It saves the sums as CSV, and reports counts per live second in the windows that you choose.
It can take off background and overlapping lines, and say whether an element is detected, and it can
print the rates as CSV for a database. FORMAT.md describes the binary files that it reads.

## Running it

    stet build -o tmp/orespec
    cd tmp
    python3 ../examples/simulate.py    # writes monday.ore and tuesday.ore
    ./orespec monday.ore -o sums.csv -w Fe=6.2:6.6 -w Cu=7.85:8.25

The report says what became of each reference and measurement, and ends:

    Sample   Summed  Live s  Below  Inside  Above   Total
    core-17       2  93.000      0  133098     25  133123
    core-18       2  93.000      0   74247     32   74279

    Sample   Window  keV        Counts  Per live s     +/-
    core-17  Fe      6.2-6.6     84168    905.0323  3.1195
    core-17  Cu      7.85-8.25   23443    252.0753  1.6464
    core-18  Fe      6.2-6.6     37578    404.0645  2.0844
    core-18  Cu      7.85-8.25     421      4.5269  0.2206

`+/-` is one standard deviation of counting noise. A rate is marked "may be too low" if its window
reaches past the energies that one of the sample's measurements covered.

For each sample, sums.csv has a row for every channel, and rows called `below` and `above` for the
counts outside them. `--start`, `--step` and `--channels` choose the channels, which are otherwise
2,048 of 0.02 keV from 0. They never change a rate, which is taken from each measurement's own
corrected channels, but a window has to lie inside them.

sums.csv doesn't mark channels that some measurements didn't reach, and gives the whole live time
for them too. Each measurement is rounded to whole counts by itself, so very many faint runs can
make false spikes that are one channel wide.

`--out` is refused, with exit code 2, if it names the regular file that standard output goes to, by
any name, as in `-o r.csv > r.csv`. To have both there, use `--out /dev/stdout`. The file that
standard error goes to isn't checked, so `-o r.csv 2> r.csv` loses what's written there.

| Exit code | Meaning |
|-|-|
| 0 | Every measurement was summed. |
| 1 | The results were written, but some measurements were set aside, as two are in this example. |
| 2 | An option or a file was bad, and nothing was written. |
| 3 | The sums, the report, or the CSV of rates or its warnings couldn't be written. |

## Repeats that disagree

Take a sample's summed measurements that cover a window. Each one's share is their total counts
there, divided in proportion to live time. If any one's counts differ from its exact share by more
than a tenth of that share plus 100, the rate is marked "repeats disagree: lowest RUN, highest RUN".
Those have the lowest and the highest rate, and a tie goes to the first by detector and then time.
The mark follows any "may be too low", and changes no number and no exit code. The files don't show
which run is right, so all of them stay in the sum until you `--exclude` one.

These still pass with no mark:
- A spoiled run that's the only one to cover the window, or runs that are all spoiled alike.
- A smaller difference. Of two equally long runs, one may be 18% below the other, or more if they're
  faint. One with no counts at all passes beside one with up to 222.
- A run that's spoiled only outside your windows, as in a band. A net rate has no mark of its own,
  so look at the rates of its window and of each OTHER.

## Net rates

A rate counts everything in its window. Two options, which can be repeated in any order, take off
what isn't from the window's own element. Each name in them has to match exactly one `--window`.
- `-b` or `--background NAME=LOW:HIGH` gives a window a band that's free of lines. It's written and
  limited like a window. A window may have one band, or one on each side. A band may touch its own
  window but not overlap it, and windows may share bands.
- `--overlap NAME=OTHER:FACTOR` says that each net count in OTHER puts FACTOR counts in NAME. It's
  split at its first `=` and last `:`. FACTOR is above 0 and at most 10, with up to six decimals.
  Both windows need a band, and OTHER can't be the NAME of any overlap. NAME may have several
  OTHERs, each once.

In tuesday.ore, only core-20 has zinc, but a line of copper's reaches into zinc's window:

    ./orespec tuesday.ore -w Cu=7.85:8.25 -w Zn=8.45:8.85 \
      -b Cu=7.2:7.6 -b Cu=9.2:9.6 -b Zn=7.2:7.6 -b Zn=9.2:9.6 --overlap Zn=Cu:0.02777

The report gains a last table:

    Sample   Window  Used  Live s  Background   Overlap        Net      +/-   Limit
    blank    Cu         1  50.000    235.4770    0.0000    -1.6170   2.7144  8.2514  not detected
    blank    Zn         1  50.000    226.2250   -0.0449    -0.1601   2.6256  7.9690  not detected
    copper   Cu         1  50.000     77.9630    0.0000  8975.2970  13.4893  4.7922  detected
    copper   Zn         1  50.000     73.7750  249.2440     0.0010   2.7144  8.2338  not detected
    core-19  Cu         1  50.000    139.0120    0.0000  2993.8080   8.0151  6.3593  detected
    core-19  Zn         1  50.000    134.0200   83.1380     0.6620   2.4105  7.3138  not detected
    core-20  Cu         1  50.000    139.3695    0.0000  2991.0705   8.0123  6.3661  detected
    core-20  Zn         1  50.000    134.7075   83.0620    41.5105   2.5784  7.3267  detected

A row uses just the summed measurements that cover the window, its bands, and each OTHER with its
bands, so Used may be less than Summed. If there are none, the verdict is "not covered". The five
figures are worked out in counts, and shown per live second:
- **Background** is one band's counts per keV times the window's width. With two bands, the counts
  per keV come from the straight line between their middles, at the window's middle.
- **Overlap** is FACTOR times OTHER's net, even if that's negative, added over the OTHERs.
- **Net** is the window's counts less both.
- **+/-** is the square root of the variance. That's the window's counts, plus each band's counts
  times its weight in the background squared, plus each OTHER's variance times FACTOR squared.
  Shared bands count as independent.
- **Limit** is 4.5 + 3 × √(V + 2.25), where V is the variance less the net, or 0 if that's negative.

The verdict is "detected" if the net is above the limit, "too much taken off" if it's below minus
the limit, and otherwise "not detected". It's decided before any rounding, and changes no exit code.

### Getting FACTOR

Measure a pure standard of OTHER's element, with none of NAME's. Run it with the windows and bands
that you'll use for your samples, and no `--overlap`. FACTOR is its Net in NAME divided by its Net
in OTHER. Above, the standard is `copper`, and 249.2450 / 8975.2970 gives 0.02777. Get it again if
you change a window, a band or the detector. Give the standard a long count, since FACTOR's own
error isn't in `+/-` or the limit.

### What can give a wrong verdict

- **A line in a band** is taken for background, so too much comes off, and an element can be missed.
- **A curved background** isn't followed, so too much or too little comes off. One band doesn't even
  follow a slope, and an error in OTHER's background carries over into NAME.
- **An overlap that you didn't name** stays in the net, so an absent element can be detected.
  Without `--overlap`, core-19 shows 83.8 counts a second of zinc.
- **A narrow band with only a few counts** can read low by chance, which lowers the limit too. If a
  window has about 10 counts of background, and its one band is a quarter as wide, an absent element
  is detected 4% of the time. If you can, make each band as wide as its window.
- **Shared bands** count as independent, so the limit can be too low. With two OTHERs that share two
  narrow bands, and FACTORs of 1, an absent element was detected about four times as often.
- **Very many faint runs** are each rounded by themselves, and `+/-` and the limit don't allow for
  that. With 3,000 runs of about half a count in each channel, an absent element can be detected
  more often than not. Fewer, longer runs avoid it.

## The rates as CSV

With `--csv`, standard output holds one CSV table in place of the report. It needs at least one
`--window`, and doesn't change what `--out` saves.

    ./orespec monday.ore --csv -w Fe=6.2:6.6 -w Cu=7.85:8.25 \
      -b Cu=7.2:7.6 -b Cu=9.2:9.6 > rates.csv

rates.csv has a row for each row of the report's table of rates, in the same order:

    sample,window,from_kev,to_kev,summed,live_seconds,counts,rate,rate_sd,net_used,net_live_seconds,background,overlap,net,net_sd,limit,verdict
    core-17,Fe,6.2,6.6,2,93.000,84168,905.0323,3.1195,,,,,,,,
    core-17,Cu,7.85,8.25,2,93.000,23443,252.0753,1.6464,2,93.000,4.6962,0.0000,247.3790,1.6551,0.8945,detected
    core-18,Fe,6.2,6.6,2,93.000,37578,404.0645,2.0844,,,,,,,,
    core-18,Cu,7.85,8.25,2,93.000,421,4.5269,0.2206,2,93.000,4.6828,0.0000,-0.1559,0.2783,0.8938,not detected

| Columns | What they hold |
|-|-|
| `sample`, `window` | The sample's name and the window's |
| `from_kev`, `to_kev` | The window's ends |
| `summed`, `live_seconds` | How many of the sample's measurements were summed, and their live time |
| `counts` | Their counts in the window |
| `rate`, `rate_sd` | Those counts per live second, and that rate's `+/-` |
| `net_used`, `net_live_seconds` | How many measurements the net rate used, and their live time |
| `background`, `overlap`, `net`, `net_sd`, `limit` | The net rate's five figures, per live second. `net_sd` is its `+/-` |
| `verdict` | "detected", "not detected", "too much taken off" or "not covered" |

The last eight are empty for a window with no band, and the five figures are empty if the verdict is
"not covered". Numbers are written as in the report. As in sums.csv, a name may be in quotes, and
one that a spreadsheet would run as a formula gets a `'`, so `-80 mesh` is imported as `'-80 mesh`.
That can happen inside a name too, after a `,` or a `;`, so `core-17,-80 mesh` is imported as
`core-17,'-80 mesh`. And `'-80 mesh` gains a second `'`.

**Read standard error before you import the table.** The table has no cell to say that a measurement
was set aside, that a rate may be too low, or that its repeats disagree, so each of those gets a line
there. This example gives two, and exit code 1:

    orespec: core-17: XRF1@2027-01-04T14:05:00Z was set aside: nearest reference XRF1@2027-01-04T14:00:00Z was rejected
    orespec: core-18: XRF1@2027-01-04T14:10:00Z was set aside: nearest reference XRF1@2027-01-04T14:00:00Z was rejected

A rate's marks change no exit code, so a script has to look for their lines, which have these forms:

    orespec: SAMPLE: the rate in Fe=6.2:6.6 may be too low: not covered by 1 of 3 measurements
    orespec: SAMPLE: in Fe=6.2:6.6, repeats disagree: lowest RUN, highest RUN

To see why a reference was rejected, run the command again without `--csv`.

## Which measurements are summed

A measurement uses the reference nearest in time that has its detector and calibration. It's set
aside if there's none within `--max-age` (8h), or that one is rejected. `--exclude DETECTOR@TIME`
leaves out a run that you know to be spoiled, so that the next nearest reference can serve.

Two measurements with different detectors or start times are copies if they have the same real time,
live time and counts, channel for channel, and hold at least 1,000 counts each. Fainter copies go
unnoticed. Nothing shows which label is right, so all the copies are set aside, and you choose one
by excluding the others. One that's set aside for another reason still counts as a copy.

A copy that's padded with empty channels isn't noticed, and nor are runs that overlap in time on one
detector, such as a partial export and the full one with another start. Both are summed, so the
counts and live time are too high and `+/-` is too low, though the rate stays about right.

References aren't compared for the same counts. One that's exported again with another start time
serves at both times, with no warning. It can then give a measurement a stale scale, or hide a
movement from the check below, so that counts land at the wrong energies and rates and verdicts are
wrong. If you know of one, `--exclude` it.

Last, a measurement is set aside if the scale moved around it. Its reference is compared with the
nearest accepted one on its other side in time, if one with its detector and calibration is within
`--max-age` of the measurement:
- The *movement* is the most that the other's scale puts an energy from where the first one's scale
  has it. It's taken at the first one's known lines, and at both ends of every window and band.
- The *drift* is the movement, times the measurement's time from its reference, divided by the time
  between the two references. It may be at most `--max-drift` (0.03 keV).

**So a window or a band can change what's summed.** One that's far from the known lines can set a
measurement aside, and then that's left out of all its sample's rates, and of the saved sums too.

A large jump gets a reference rejected. So if the nearest such reference on the other side is a
rejected one, that counts as a movement of `--max-shift`, and the drift from it has the same limit.
If you know that it was rejected for another cause, such as a closed shutter, `--exclude` it.

The files can't say when a scale moved, or how far it had at a rejected reference. These still pass:
- A jump close in time to the reference that's used. With a rejected one on the other side, that's
  a jump of any size, for a measurement in the nearest 12% of the time between them, by default.
- Any jump, if there's no reference on the other side within `--max-age`.
- A scale that moves and comes back between two references.
- Drift during a long run, since a run's time is taken from its start. A four-hour run that began
  just after its reference read 792 counts a second for 900.
- Drift at energies beyond all the known lines, windows and bands, which the saved sums still have.
- A scale that's wrong at a window in both references alike, as when the detector isn't linear.

A reference is accepted if:
- it lists at least two known lines;
- each line has exactly one peak of its own within `--max-shift` (0.25 keV), where a peak has to
  rise more than eight standard deviations above both its sides;
- a straight line fitted to the peaks misses none by more than `--max-residual` (0.02 keV), and has
  a gain within 5% of the calibration's;
- the peaks are strong enough, and far enough apart, to give that gain to 0.25% (one standard
  deviation). If they aren't, count for longer, or list a line that's further from the others;
- its peaks don't look like Kβ lines, which lie on the known Kα lines if the gain is about 11% too
  high. They look so if every line has a peak from 5% to 15% below it, on the fitted scale, that
  stands more than twice as high above its sides as the line's own.

List three lines or more if you can. With two, an unlisted line that overlaps one of them can shift
the scale unnoticed.

Wrong peaks still pass the last check if even one line has no such peak below it: its Kα peak may be
absorbed, cut off or merged with another, or the line may have been paired with another element's
peak. So it helps to list the highest line's Kβ as a known line too. But don't list only Kβ lines,
or a good reference will be rejected.

## How it's checked

The proofs are about the values in memory, after the files are read and before the text is written.
They say what holds if the program gives a result, and not that it always gives one.

### Proved

**Counts and rates**
- A sum's channels, with its counts below and above, add up to exactly the counts that were read
  for the measurements in it.
- When a measurement is moved onto the common channels, the counts below each edge are within half
  a count of the exact figure, taking counts to be spread evenly across each original channel.
- Each channel of a sum is its measurements' moved channels added together, each on the scale of
  its own reference. So are its counts below and above.
- A window's counts are each summed measurement's counts below its top less those below its bottom,
  each to the nearest count, added up. The common channels play no part in that. For a window of
  whole common channels, it's the same as those channels added up.
- A rate is those counts divided by the total live time of the summed measurements, to the nearest
  0.0001. Writing out its digits, and its `+/-`, are only tested.
- The number of summed measurements that don't cover a window is counted correctly. Printing the
  mark "may be too low" is only tested.
- A rate gets a mark for its repeats if and only if they disagree by the rule above, and that mark
  ends its last cell. Its wording, the two runs that it names, and printing that cell in the report
  are only tested.

The half count is for each measurement, and not for a sum. Over many measurements, the roundings can
add up, in a channel, a rate or a net rate.

**Net rates**
- The counts and live time for a net rate are gathered from just the sample's summed measurements
  that cover the window, its bands, and each OTHER with its bands. A band's counts are taken as a
  window's are.
- If two bands' counts lie exactly on a straight background, however high or steep, the background
  that's worked out is exactly what it puts in the window. If the window holds nothing else, nothing
  is left once it's taken off.
- For the net and variance that were worked out, the verdict is "detected" just if the net is above
  the limit, and "too much taken off" just if it's below minus the limit. What's detected is more
  than nine counts, and more than three of its own standard deviations.

A net rate isn't proved from start to finish. These steps are only tested: giving each window the
bands and overlaps that you named, using the right counts for each row, the background from one
band, the overlap, the net itself, its variance, and rounding and printing the row.

**The CSV of rates**
- There's a warning for every measurement that's set aside, for every rate whose window a summed
  measurement didn't cover, and for every rate whose repeats disagree. No table is printed if the
  step that writes them reports a failure. Their wording, and that they reach standard error, are
  only tested.
- Each row has fifteen values besides its two names. That they're the right values, and that a CSV
  reader finds seventeen cells whatever the names hold, are only tested.

**Which runs are used**
- Every named file is read, and what's combined is just the runs that were decoded, less those
  excluded. The channels and limits are the ones in the options.
- The references that are judged are just the ones among those runs. One is accepted only if its
  copies agree, and the peaks that were found and the scale that was fitted pass every check above
  but the fourth. That one, on the gain's uncertainty, is only tested. So are finding the peaks and
  their heights, fitting the scale, and that a good reference is accepted.
- A measurement is summed if and only if the records with its detector and start time agree, its
  live time is possible, the nearest reference with its detector and calibration is accepted and
  within the time limit, it has no copy under another label, and its drift is within the limit, both
  toward an accepted reference on its other side and toward a rejected one. The drift is worked out
  from the fitted scales, at the reference's known lines and at the ends of just the windows and
  bands that you gave. If it's within the limit at a window's ends, it is all the way across.
- A sum holds all its sample's accepted measurements, each once, and no others. None of them has the
  same counts, real time and live time as another measurement that wasn't excluded, unless it holds
  fewer than 1,000 counts.
- Every measurement has an outcome, and one that's set aside has a reason that's true. Those whose
  outcome is "summed" are just the ones in the sums.
- "The same counts" names the first of the other copies, and is given only if no earlier reason
  applies. "The scale moved" names the two references in order, and comes next. A rejected
  reference on the other side is the nearest one there, and is given only if no other reason is.
- The report's words for a measurement rightly begin with "summed" or "set aside", and those for a
  reference with "accepted" or "rejected". The rest of its text is only tested.
- Once the results are written, the exit code is 0 if every outcome is "summed", and otherwise 1.

**Files**
- A file gives runs only if its signature, version and checksum are right. Nothing is saved or
  reported after a file has been refused. Reading the records themselves is only tested.
- The only write to a file is the saving of the sums, and it comes after a check of that path. The
  check lets no existing file be replaced whose name ends in `.ore`, that begins with `ORES`, or
  that has a zero byte in its first 4,096. It can't see a file that another program puts there
  after the check, or know a raw file that has lost all three signs.
- The check passes a regular file only if it was found to differ from standard output's, or the path
  is a symbolic link. Finding standard output's file, that a link to it is refused, and that a link
  to the stream replaces nothing, are only tested.

### Checked at run time

Indexes, ranges and arithmetic that the compiler couldn't show to be safe are checked as the
program runs. It isn't proved that the program never stops at one of those checks.

### Only tested

Besides what's named above:
- reading the command line, and the options' defaults;
- that the saved sums and the report show the right numbers, which test/plain_model.py compares with
  a model in exact fractions;
- that `--csv` gives the report's figures, verdicts and warnings, and the same sums and exit code,
  which that script checks on 500 drawn days;
- that net rates match what a simulated detector was shown, and scatter as `+/-` says;
- that good files give a result at all, and that exit codes 2 and 3 are given when they should be;
- that the order of files doesn't matter;
- that a crash leaves the old file of sums or the new one.
