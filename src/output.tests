import ./energy { Grid, Kev, Scale }
import ./fixtures {
  blank_reference_at, catalog_of, counts_of_lines, id_at, on_detector, reference_at, run_of,
}
import ./runs { Name, Run }

// This covers the second and third channels of a measurement whose offset has drifted to 0.1 keV.
const grid = Grid { scale: Scale { offset: 0.12, gain: 0.02 }, channels: 2 }

const iron = Window { name: "Fe", low: 0.12, high: 0.16 }

fn with_reference(held: [Run]) -> Combined {
  gathered = catalog_of(held + [reference_at(0, offset: 0.1)])
  combine.combine(gathered, fixtures.usual_policy, grid, [iron.span()])
}

fn spectra_text(combined: Combined) -> Text {
  var text = ""
  write_spectra(combined, piece => text.add(piece.utf8_lossy()))
  text
}

test "the spectra hold every count, by sample name" {
  combined =
    with_reference([run_of(:sample("B, fine"), 1, [1, 2, 3, 4]), run_of(:sample("=A"), 2, [5])])
  expect spectra_text(combined) == """
    sample,live_seconds,channel,from_kev,to_kev,counts
    "'=A","40.000","below","","0.12","5"
    "'=A","40.000","0","0.12","0.14","0"
    "'=A","40.000","1","0.14","0.16","0"
    "'=A","40.000","above","0.16","","0"
    "B, fine",40.000,below,,0.12,1
    "B, fine",40.000,0,0.12,0.14,2
    "B, fine",40.000,1,0.14,0.16,3
    "B, fine",40.000,above,0.16,,4

    """
}

test "the report accounts for every run" {
  twice = run_of(:sample("A"), 1, [1, 7, 9, 4])
  combined = with_reference([
    twice,
    twice,
    Run { ..run_of(:sample("A"), 2, [1]), live_ms: 0 },
    blank_reference_at(60),
    run_of(:sample("B"), 61, [1]),
    run_of(:sample("B"), 600, [1]),
  ])

  expect report(combined, [iron]) == """
    Reference                Verdict
    X1@1970-01-01T00:00:00Z  accepted: offset 100.0 eV, gain 20.0000 eV
    X1@1970-01-01T01:00:00Z  rejected: no clear peak near 5 keV

    Sample  Measurement              Outcome
    A       X1@1970-01-01T00:01:00Z  summed using X1@1970-01-01T00:00:00Z (once, of 2 copies)
    A       X1@1970-01-01T00:02:00Z  set aside: its live time is zero or above its real time
    B       X1@1970-01-01T01:01:00Z  set aside: nearest reference X1@1970-01-01T01:00:00Z was rejected
    B       X1@1970-01-01T10:00:00Z  set aside: nearest reference X1@1970-01-01T01:00:00Z is too far off in time

    Sample  Summed  Live s  Below  Inside  Above  Total
    A            1  40.000      1      16      4     21

    Sample  Window  keV        Counts  Per live s     +/-
    A       Fe      0.12-0.16      16      0.4000  0.1000

    """
}

test "the report says why each reference was rejected" {
  combined = with_reference([
    reference_at(1),
    reference_at(1, offset: 0.1),
    run_of(:reference([5]), 2, counts_of_lines([5])),
    run_of(:reference([5, 15]), 3, counts_of_lines([5])),
    run_of(:reference([5, 15]), 4, counts_of_lines([4.8, 5.2, 15])),
    run_of(:reference([5, 6]), 5, counts_of_lines([4.9, 6.1])),
    run_of(:reference([5, 10, 15]), 6, counts_of_lines([5, 10.06, 15])),
    run_of(:reference([5, 5.4]), 7, counts_of_lines([5, 5.4])),
  ])

  expect reference_table(combined) == """
    Reference                Verdict
    X1@1970-01-01T00:00:00Z  accepted: offset 100.0 eV, gain 20.0000 eV
    X1@1970-01-01T00:01:00Z  rejected: its copies differ
    X1@1970-01-01T00:02:00Z  rejected: fewer than two known lines
    X1@1970-01-01T00:03:00Z  rejected: no clear peak near 15 keV
    X1@1970-01-01T00:04:00Z  rejected: peaks and lines don't pair off near 5 keV
    X1@1970-01-01T00:05:00Z  rejected: the fitted scale is too far from the calibration
    X1@1970-01-01T00:06:00Z  rejected: the fitted scale misses the line at 10 keV
    X1@1970-01-01T00:07:00Z  rejected: its peaks are too faint or too close together to give the gain

    """
}

test "the report says when copies differ, or there's no reference" {
  combined = with_reference([
    run_of(:sample("A"), 1, [1]),
    run_of(:sample("A"), 1, [2]),
    reference_at(60),
    run_of(:sample("B"), 60, [1]),
    run_of(:sample("B"), 61, [1]),
    on_detector("X2", run_of(:sample("C"), 1, [1])),
  ])

  expect outcome_table(combined) == """
    Sample  Measurement              Outcome
    A       X1@1970-01-01T00:01:00Z  set aside: its copies differ
    B       X1@1970-01-01T01:00:00Z  set aside: its copies differ
    B       X1@1970-01-01T01:01:00Z  set aside: nearest reference X1@1970-01-01T01:00:00Z was rejected
    C       X2@1970-01-01T00:01:00Z  set aside: no reference has its detector and calibration

    """
}

test "the report gives a reference's fitted scale" {
  counts = counts_of_lines([4.95, 15.15], Scale { offset: -0.15, gain: 0.0204 })
  expect reference_table(with_reference([run_of(:reference([4.95, 15.15]), 1, counts)]))
    .ends_with("X1@1970-01-01T00:01:00Z  accepted: offset -150.0 eV, gain 20.4000 eV\n")
}

test "the report lists every excluded run" {
  expect report(with_reference([]), [], [id_at(2), id_at(1)])
    .starts_with("Excluded\nX1@1970-01-01T00:02:00Z\nX1@1970-01-01T00:01:00Z\n\n")
}

// A measurement's channels are 1 keV wide, and these say where they begin and how many there are.
type FirstKev = Int where -6 <= it <= 3
type Channels = Int where 1 <= it <= 40
type Extents = List<(FirstKev, Channels)> where 1 <= it.size <= 3
type HalfKev = Int where 0 <= it <= 24

fn half_kevs(halves: Int) -> Kev { Kev.units(halves * 500_000_000) }

// The sample truly gives 2 counts a second in each half keV, whatever the detector takes in.
test "a rate is the true one, or else it's marked" (extents: Extents, a: HalfKev, b: HalfKev) {
  if a == b { return }

  step = each(1, 2, 8)
  window = Window { name: "W", low: half_kevs(min(a, b)), high: half_kevs(max(a, b)) }
  scale = Scale { offset: 0, gain: half_kevs(step) }
  var sum = Sum(Grid { scale, channels: 24 / step }, [window.span()])
  for minute, (first, channels) in extents {
    run = run_of(:sample("A"), minute, List.filled(channels, u32(160)))
    sum.add(run, Scale { offset: half_kevs(2 * first), gain: 1 })
  }

  combined = Combined { references: [], outcomes: [], sums: Map.of_pairs([("A", sum)]) }
  row = rate_table(combined, [window]).lines()[1]
  expect row.contains(" {2 * (a - b).abs()}.0000 ") != row.contains("may be too low")
  expect warnings(combined, [window]).size == row.count("may be too low")
}

type Others = List<(u32, u32)> where it.size <= 4

// One run is good, and has 900 counts a second. The others may have any counts and live time.
test "whatever is wrong with a repeat, a rate is near the true one or marked" (others: Others) {
  var sum = Sum(grid, [iron.span()])
  sum.add(run_of(:sample("A"), 0, [36_000, 0]), grid.scale)
  for n, (counts, live_ms) in others {
    if live_ms == 0 { continue }  // It would have been set aside.
    sum.add(Run { ..run_of(:sample("A"), n + 1, [counts, 0]), live_ms }, grid.scale)
  }

  combined = Combined { references: [], outcomes: [], sums: Map.of_pairs([("A", sum)]) }
  rate = rate_in(iron, sum)
  marks = report(combined, [iron]).count("repeats disagree")
  expect marks == 1 or 810 <= rate.counts * 1000 / rate.live_ms <= 1005
  expect warnings(combined, [iron]).count(line => line.contains("repeats disagree")) == marks
}

type Thousandths = Int where 0 <= it <= 200
type Spectra = List<[u32; 6]> where 1 <= it.size <= 3

fn thousandths(n: Int) -> Kev { Kev.units(n * 1_000_000) }

// The measurements' channels run from 0.1 to 0.22 keV, and the windows from 0.05 to 0.25.
test "the common channels change neither a rate nor its mark" (
  spectra: Spectra,
  ends: [Thousandths; 2],
  start: Thousandths,
  step: Thousandths,
) {
  if ends[0] == ends[1] { return }

  (low, high) = (50 + min(ends[0], ends[1]), 50 + max(ends[0], ends[1]))
  window = Window { name: "W", low: thousandths(low), high: thousandths(high) }
  held = List.filled_by(spectra.size, n => run_of(:sample("A"), n + 1, spectra[n]))
  gathered = catalog_of(held + [reference_at(0, offset: 0.1)])
  tables = [(0, 1), (start / 4, step + 1)].map(((offset, gain)) => {
    scale = Scale { offset: thousandths(offset), gain: thousandths(gain) }
    common = Grid { scale, channels: 250 }
    rate_table(combine.combine(gathered, fixtures.usual_policy, common, [window.span()]), [window])
  })

  expect tables[0] == tables[1]
}

// A's net in Fe is below zero, and B stops short of Fe's band. Raw has Fe's energies, but no band.
test "the CSV of rates has bare numbers, and empty cells where there are no figures" {
  windows = fixtures.windows_of("Raw=0.12:0.16 Fe=0.12:0.16")
  corrections = net_rates.plan(windows, fixtures.windows_of("Fe=0.16:0.18"), [])
  gathered = catalog_of([
    reference_at(0, offset: 0.1),
    run_of(:sample("A"), 1, [1, 7, 9, 12, 1]),
    run_of(:sample("=B"), 2, [1, 2, 2]),
  ])

  tallied = [corrections[0].spans()]
  combined = combine.combine(gathered, fixtures.usual_policy, grid, [iron.span()], tallied)
  expect rates_csv(combined, windows, corrections).lines()[1..] == [
    `"'=B","Raw",0.12,0.16,1,40.000,4,0.1000,0.0500,,,,,,,,`,
    `"'=B","Fe",0.12,0.16,1,40.000,4,0.1000,0.0500,0,0.000,,,,,,not covered`,
    "A,Raw,0.12,0.16,1,40.000,16,0.4000,0.1000,,,,,,,,",
    "A,Fe,0.12,0.16,1,40.000,16,0.4000,0.1000,1,40.000,0.6000,0.0000,-0.2000,0.2000,0.7588,not detected",
  ]
}

fn sum_named(sample: Name) -> Combined {
  var sum = Sum(grid, [iron.span()])
  sum.add(run_of(:sample(sample), 1, [1, 7, 9, 4]), Scale { offset: 0.1, gain: 0.02 })
  Combined { references: [], outcomes: [], sums: Map.of_pairs([(sample, sum)]) }
}

// The cell that a reader finds for this sample in the file of sums.
fn saved_name(sample: Name) -> Text { csv.rows(spectra_text(sum_named(sample)), ',')[1][0] }

fn expect_names_as_saved(sample: Name, window: Name) {
  rows = csv.rows(rates_csv(sum_named(sample), [Window { ..iron, name: window }], []), ',')
  expect rows.map(row => row.size) == [17, 17]
  expect rows[1][..3] == [saved_name(sample), saved_name(window), "0.12"]
}

test "any names fill two cells, as they would in the file of sums" (sample: Name, window: Name) {
  expect_names_as_saved(sample, window)
}

const awkward = [",", "\"", "'", ";", "=", "+", "-", "@", "\\", " ", "1", "a", "é"]

type Pick = Int where 0 <= it < 13
type Picks = List<Pick> where 1 <= it.size <= 6

test "names of quotes, separators and signs fill two cells too" (first: Picks, second: Picks) {
  sample = Name.of(first.map(n => awkward[n]).join("")) else return
  window = Name.of(second.map(n => awkward[n]).join("")) else return
  expect_names_as_saved(sample, window)
}

test "the warnings name each measurement that's set aside, and each rate that may be too low" {
  twice = run_of(:sample("A"), 1, [1, 7, 9, 4])
  combined = with_reference([
    twice,
    twice,
    Run { ..run_of(:sample("A"), 2, [1]), live_ms: 0 },
    run_of(:sample("B"), 3, [1, 7]),
    run_of(:sample("B"), 4, [1, 7, 9, 4]),
    run_of(:sample("C"), 600, [1]),
  ])

  expect warnings(combined, [iron]) == [
    "A: X1@1970-01-01T00:02:00Z was set aside: its live time is zero or above its real time",
    "C: X1@1970-01-01T10:00:00Z was set aside: nearest reference X1@1970-01-01T00:00:00Z is too far off in time",
    "B: the rate in Fe=0.12:0.16 may be too low: not covered by 1 of 2 measurements",
  ]

  expect warnings(with_reference([twice, twice]), [iron]).is_empty()
}
