import ../energy { Grid, Scale }
import ../fixtures {
  blank_reference_at, catalog_of, counts_of_lines, id_at, on_detector, reference_at, run_of,
}
import ../runs { Run }
import ./small_sums { iron, with_reference }

test "the report accounts for every run" {
  twice = run_of(:sample("A"), 1, [1, 7, 9, 4])
  combined = with_reference([
    twice,
    twice,
    Run { ..run_of(:sample("A"), 2, [1]), live_ms: 0 },
    blank_reference_at(60),
    run_of(:sample("B"), 61, [1]),
    run_of(:sample("B"), 600, [1]),
  ])

  expect report(combined, [iron]) == """
    Reference                Verdict
    X1@1970-01-01T00:00:00Z  accepted: offset 100.0 eV, gain 20.0000 eV
    X1@1970-01-01T01:00:00Z  rejected: no clear peak near 5 keV

    Sample  Measurement              Outcome
    A       X1@1970-01-01T00:01:00Z  summed using X1@1970-01-01T00:00:00Z (once, of 2 copies)
    A       X1@1970-01-01T00:02:00Z  set aside: its live time is zero or above its real time
    B       X1@1970-01-01T01:01:00Z  set aside: nearest reference X1@1970-01-01T01:00:00Z was rejected
    B       X1@1970-01-01T10:00:00Z  set aside: nearest reference X1@1970-01-01T01:00:00Z is too far off in time

    Sample  Summed  Live s  Below  Inside  Above  Total
    A            1  40.000      1      16      4     21

    Sample  Window  keV        Counts  Per live s     +/-
    A       Fe      0.12-0.16      16      0.4000  0.1000

    """
}

test "the report says why each reference was rejected" {
  combined = with_reference([
    reference_at(1),
    reference_at(1, offset: 0.1),
    run_of(:reference([5]), 2, counts_of_lines([5])),
    run_of(:reference([5, 15]), 3, counts_of_lines([5])),
    run_of(:reference([5, 15]), 4, counts_of_lines([4.8, 5.2, 15])),
    run_of(:reference([5, 6]), 5, counts_of_lines([4.9, 6.1])),
    run_of(:reference([5, 10, 15]), 6, counts_of_lines([5, 10.06, 15])),
    run_of(:reference([5, 5.4]), 7, counts_of_lines([5, 5.4])),
  ])

  expect reference_table(combined) == """
    Reference                Verdict
    X1@1970-01-01T00:00:00Z  accepted: offset 100.0 eV, gain 20.0000 eV
    X1@1970-01-01T00:01:00Z  rejected: its copies differ
    X1@1970-01-01T00:02:00Z  rejected: fewer than two known lines
    X1@1970-01-01T00:03:00Z  rejected: no clear peak near 15 keV
    X1@1970-01-01T00:04:00Z  rejected: peaks and lines don't pair off near 5 keV
    X1@1970-01-01T00:05:00Z  rejected: the fitted scale is too far from the calibration
    X1@1970-01-01T00:06:00Z  rejected: the fitted scale misses the line at 10 keV
    X1@1970-01-01T00:07:00Z  rejected: its peaks are too faint or too close together to give the gain

    """
}

test "the report says when copies differ, or there's no reference" {
  combined = with_reference([
    run_of(:sample("A"), 1, [1]),
    run_of(:sample("A"), 1, [2]),
    reference_at(60),
    run_of(:sample("B"), 60, [1]),
    run_of(:sample("B"), 61, [1]),
    on_detector("X2", run_of(:sample("C"), 1, [1])),
  ])

  expect outcome_table(combined) == """
    Sample  Measurement              Outcome
    A       X1@1970-01-01T00:01:00Z  set aside: its copies differ
    B       X1@1970-01-01T01:00:00Z  set aside: its copies differ
    B       X1@1970-01-01T01:01:00Z  set aside: nearest reference X1@1970-01-01T01:00:00Z was rejected
    C       X2@1970-01-01T00:01:00Z  set aside: no reference has its detector and calibration

    """
}

test "the report gives a reference's fitted scale" {
  counts = counts_of_lines([4.95, 15.15], Scale { offset: -0.15, gain: 0.0204 })
  expect reference_table(with_reference([run_of(:reference([4.95, 15.15]), 1, counts)]))
    .ends_with("X1@1970-01-01T00:01:00Z  accepted: offset -150.0 eV, gain 20.4000 eV\n")
}

test "the report lists every excluded run" {
  expect report(with_reference([]), [], [id_at(2), id_at(1)])
    .starts_with("Excluded\nX1@1970-01-01T00:02:00Z\nX1@1970-01-01T00:01:00Z\n\n")
}

type Thousandths = Int where 0 <= it <= 200
type Spectra = List<[u32; 6]> where 1 <= it.size <= 3

fn thousandths(n: Int) -> Kev { Kev.units(n * 1_000_000) }

// The measurements' channels run from 0.1 to 0.22 keV, and the windows from 0.05 to 0.25.
test "the common channels change neither a rate nor its mark" (
  spectra: Spectra,
  ends: [Thousandths; 2],
  start: Thousandths,
  step: Thousandths,
) {
  if ends[0] == ends[1] { return }

  (low, high) = (50 + min(ends[0], ends[1]), 50 + max(ends[0], ends[1]))
  window = Window { name: "W", low: thousandths(low), high: thousandths(high) }
  held = List.filled_by(spectra.size, n => run_of(:sample("A"), n + 1, spectra[n]))
  gathered = catalog_of(held + [reference_at(0, offset: 0.1)])
  tables = [(0, 1), (start / 4, step + 1)].map(((offset, gain)) => {
    scale = Scale { offset: thousandths(offset), gain: thousandths(gain) }
    common = Grid { scale, channels: 250 }
    rate_table(combine.combine(gathered, fixtures.usual_policy, common, [window.span()]), [window])
  })

  expect tables[0] == tables[1]
}
