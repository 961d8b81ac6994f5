# orespec

Combines repeated X-ray measurements of ore samples. It finds the known peaks in each reference,
corrects each measurement's energy scale, moves its counts onto common channels and sums them by
sample. It saves the sums as CSV, and reports counts per live second in the windows that you choose.
FORMAT.md describes the binary files that it reads.

## Running it

    stet build -o tmp/orespec
    cd tmp
    python3 ../examples/simulate.py    # writes monday.ore
    ./orespec monday.ore -o sums.csv -w Fe=6.2:6.6 -w Cu=7.85:8.25

The report says what became of each reference and measurement, and ends:

    Sample   Summed  Live s  Below  Inside  Above   Total
    core-17       2  93.000      0  133098     25  133123
    core-18       2  93.000      0   74247     32   74279

    Sample   Window  keV        Counts  Per live s     +/-
    core-17  Fe      6.2-6.6     84168    905.0323  3.1195
    core-17  Cu      7.85-8.25   23425    251.8817  1.6457
    core-18  Fe      6.2-6.6     37578    404.0645  2.0844
    core-18  Cu      7.85-8.25     420      4.5161  0.2204

`+/-` is one standard deviation of counting noise. For each sample, sums.csv has a row for every
channel, and rows called `below` and `above` for the counts outside them. `--start`, `--step` and
`--channels` choose the channels, which are otherwise 2,048 of 0.02 keV from 0.

| Exit code | Meaning |
|-|-|
| 0 | Every measurement was summed. |
| 1 | The results were written, but some measurements were set aside, as two are in this example. |
| 2 | An option or a file was bad, and nothing was written. |
| 3 | The sums or the report couldn't be written. |

## Which measurements are summed

A measurement uses the reference nearest in time that has its detector and calibration. It's set
aside if there's none within `--max-age` (8h), or that one is rejected. `--exclude DETECTOR@TIME`
leaves out a run that you know to be spoiled, so that the next nearest reference can serve.

A reference is accepted if:
- it lists at least two known lines;
- each line has exactly one peak of its own within `--max-shift` (0.25 keV), where a peak has to
  rise more than eight standard deviations above both its sides;
- a straight line fitted to the peaks misses none by more than `--max-residual` (0.02 keV), and has
  a gain within 5% of the calibration's.

## How it's checked

Proved, for the sums as they're held in memory:
- A sum's channels, with its counts below and above, add up to exactly the counts that were read
  for the measurements in it.
- When a measurement is moved onto the common channels, the counts below each edge are within half
  a count of the exact figure, taking counts to be spread evenly across each original channel.
- A sum holds all its sample's accepted measurements, each once, and no others.
- A measurement is accepted only if its copies agree, its live time is possible, and a reference
  that was judged acceptable has its detector and calibration and is within the time limit.
- A rate is its counts divided by the total live time of the summed measurements, to the nearest
  0.0001.

It's also proved that the sums are saved only after a check that the output isn't an .ore file.

Only tested: that check itself, reading files and refusing damaged ones, finding peaks, fitting and
judging references, choosing the nearest and applying its scale, adding channel to channel, counting
within a window, the text of the CSV and the report, that a good measurement is accepted, that the
order of files doesn't matter, and that a crash leaves the old CSV or the new one.
