# orespec

Combines repeated X-ray measurements of ore samples. It finds the known peaks in each reference,
corrects each measurement's energy scale, moves its counts onto common channels and sums them by
sample. It saves the sums as CSV, and reports counts per live second in the windows that you choose.
FORMAT.md describes the binary files that it reads.

## Running it

    stet build -o tmp/orespec
    cd tmp
    python3 ../examples/simulate.py    # writes monday.ore
    ./orespec monday.ore -o sums.csv -w Fe=6.2:6.6 -w Cu=7.85:8.25

The report says what became of each reference and measurement, and ends:

    Sample   Summed  Live s  Below  Inside  Above   Total
    core-17       2  93.000      0  133098     25  133123
    core-18       2  93.000      0   74247     32   74279

    Sample   Window  keV        Counts  Per live s     +/-
    core-17  Fe      6.2-6.6     84168    905.0323  3.1195
    core-17  Cu      7.85-8.25   23443    252.0753  1.6464
    core-18  Fe      6.2-6.6     37578    404.0645  2.0844
    core-18  Cu      7.85-8.25     421      4.5269  0.2206

`+/-` is one standard deviation of counting noise. A rate is marked "may be too low" if its window
reaches past the energies that one of the sample's measurements covered.

For each sample, sums.csv has a row for every channel, and rows called `below` and `above` for the
counts outside them. `--start`, `--step` and `--channels` choose the channels, which are otherwise
2,048 of 0.02 keV from 0. They never change a rate, which is taken from each measurement's own
corrected channels, but a window has to lie inside them.

The CSV doesn't mark channels that some measurements didn't reach, and gives the whole live time for
them too. Each measurement is rounded to whole counts by itself, so very many faint runs can make
false spikes that are one channel wide.

| Exit code | Meaning |
|-|-|
| 0 | Every measurement was summed. |
| 1 | The results were written, but some measurements were set aside, as two are in this example. |
| 2 | An option or a file was bad, and nothing was written. |
| 3 | The sums or the report couldn't be written. |

## Which measurements are summed

A measurement uses the reference nearest in time that has its detector and calibration. It's set
aside if there's none within `--max-age` (8h), or that one is rejected. `--exclude DETECTOR@TIME`
leaves out a run that you know to be spoiled, so that the next nearest reference can serve.

Two measurements with different detectors or start times are copies if they have the same real time,
live time and counts, channel for channel, and hold at least 1,000 counts each. Fainter copies go
unnoticed. Nothing shows which label is right, so all the copies are set aside, and you choose one
by excluding the others. One that's set aside for another reason still counts as a copy.

Last, a measurement is set aside if the scale moved around it. Its reference is compared with the
nearest accepted one on its other side in time, if one with its detector and calibration is within
`--max-age` of the measurement:
- The *movement* is the most that the other's scale puts any of the first one's known lines from
  where the first one's scale has it.
- The *drift* is the movement, times the measurement's time from its reference, divided by the time
  between the two references. It may be at most `--max-drift` (0.03 keV).

The files can't say when a scale moved, so a jump close in time to a reference can still pass. So
can any jump, if there's no such reference on the other side.

A reference is accepted if:
- it lists at least two known lines;
- each line has exactly one peak of its own within `--max-shift` (0.25 keV), where a peak has to
  rise more than eight standard deviations above both its sides;
- a straight line fitted to the peaks misses none by more than `--max-residual` (0.02 keV), and has
  a gain within 5% of the calibration's;
- the peaks are strong enough, and far enough apart, to give that gain to 0.25% (one standard
  deviation). If they aren't, count for longer, or list a line that's further from the others.

List three lines or more if you can. With two, an unlisted line that overlaps one of them can shift
the scale unnoticed.

## How it's checked

The proofs are about the values in memory, between reading the files and writing the text. Those
about results cover the runs of the program that give one.

### Proved

**Counts and rates**
- A sum's channels, with its counts below and above, add up to exactly the counts that were read
  for the measurements in it.
- When a measurement is moved onto the common channels, the counts below each edge are within half
  a count of the exact figure, taking counts to be spread evenly across each original channel.
- Each channel of a sum is its measurements' moved channels added together, each on the scale of
  its own reference. So are its counts below and above. Each measurement is rounded by itself, so
  the roundings can add up.
- A window's counts are each summed measurement's counts below its top less those below its bottom,
  each to the nearest count, added up. The common channels play no part in that. For a window of
  whole common channels, it's the same as those channels added up.
- A rate is those counts divided by the total live time of the summed measurements, to the nearest
  0.0001. Writing out its digits, and its `+/-`, are only tested.
- The check behind "may be too low" counts just the measurements in a sum that don't cover the
  window. Printing the mark is only tested.

**Which runs are used**
- Every named file is read, and what's combined is just the runs that were decoded, less those
  excluded. The channels and limits are the ones in the options.
- The references that are judged are just the ones among those runs. One is accepted only if its
  copies agree, and the peaks that were found and the scale that was fitted pass the first three
  checks above. The fourth, finding the peaks, fitting the scale, and that a good reference passes
  are only tested.
- A measurement is summed if and only if the records with its detector and start time agree, its
  live time is possible, the nearest reference with its detector and calibration is accepted and
  within the time limit, it has no copy under another label, and its drift is within the limit. The
  drift is that of the fitted scales.
- A sum holds all its sample's accepted measurements, each once, and no others. None of them has the
  counts and times of another measurement, unless it holds fewer than 1,000 counts.
- Every measurement has an outcome, and one that's set aside has a reason that's true. Those whose
  outcome is "summed" are just the ones in the sums.
- "The same counts" names the first of the other copies, and is given only if no earlier reason
  applies. "The scale moved" names the two references in order, and is given only if no other does.
- The words for an outcome begin with "summed" or "set aside", and those for a verdict with
  "accepted" or "rejected", to match. The rest of the report's text is only tested.
- Once the results are written, the exit code is 0 if every outcome is "summed", and otherwise 1.

**Files**
- A file gives runs only if its signature, version and checksum are right. Nothing is saved or
  reported after a file has been refused. Reading the records themselves is only tested.
- The only write to a file is the saving of the sums, and it comes after a check of that path. The
  check lets no existing file be replaced whose name ends in `.ore`, that begins with `ORES`, or
  that has a zero byte in its first 4,096. It can't see a file that another program puts there
  after the check, or know a raw file that has lost all three signs.

### Checked at run time

Indexes, ranges and arithmetic that the compiler couldn't show to be safe are checked as the
program runs. It isn't proved that the program never stops at one of those checks.

### Only tested

Besides what's named above:
- reading the command line, and the options' defaults;
- that the CSV and the report show the right numbers, which test/plain_model.py compares with a
  model in exact fractions;
- that good files give a result at all, and that exit codes 2 and 3 are given when they should be;
- that the order of files doesn't matter;
- that a crash leaves the old CSV or the new one.
