import ../energy { Scale }
import ../fixtures { catalog_of, reference_at, run_of }
import ../runs { Name }
import ./small_sums { grid, iron }
import ./sums_csv { spectra_text }

// A's net in Fe is below zero, and B stops short of Fe's band. Raw has Fe's energies, but no band.
test "the CSV of rates has bare numbers, and empty cells where there are no figures" {
  windows = fixtures.windows_of("Raw=0.12:0.16 Fe=0.12:0.16")
  corrections = net_rates.plan(windows, fixtures.windows_of("Fe=0.16:0.18"), [])
  gathered = catalog_of([
    reference_at(0, offset: 0.1),
    run_of(:sample("A"), 1, [1, 7, 9, 12, 1]),
    run_of(:sample("=B"), 2, [1, 2, 2]),
  ])

  tallied = [corrections[0].spans()]
  combined = combine.combine(gathered, fixtures.usual_policy, grid, [iron.span()], tallied)
  expect rates_csv(combined, windows, corrections).lines()[1..] == [
    `"'=B","Raw",0.12,0.16,1,40.000,4,0.1000,0.0500,,,,,,,,`,
    `"'=B","Fe",0.12,0.16,1,40.000,4,0.1000,0.0500,0,0.000,,,,,,not covered`,
    "A,Raw,0.12,0.16,1,40.000,16,0.4000,0.1000,,,,,,,,",
    "A,Fe,0.12,0.16,1,40.000,16,0.4000,0.1000,1,40.000,0.6000,0.0000,-0.2000,0.2000,0.7588,not detected",
  ]
}

fn sum_named(sample: Name) -> Combined {
  var sum = Sum(grid, [iron.span()])
  sum.add(run_of(:sample(sample), 1, [1, 7, 9, 4]), Scale { offset: 0.1, gain: 0.02 })
  Combined { references: [], outcomes: [], sums: Map.of_pairs([(sample, sum)]) }
}

// The cell that a reader finds for this sample in the file of sums.
fn saved_name(sample: Name) -> Text { csv.rows(spectra_text(sum_named(sample)), ',')[1][0] }

fn expect_names_as_saved(sample: Name, window: Name) {
  rows = csv.rows(rates_csv(sum_named(sample), [Window { ..iron, name: window }], []), ',')
  expect rows.map(row => row.size) == [17, 17]
  expect rows[1][..3] == [saved_name(sample), saved_name(window), "0.12"]
}

test "any names fill two cells, as they would in the file of sums" (sample: Name, window: Name) {
  expect_names_as_saved(sample, window)
}

const awkward = [",", "\"", "'", ";", "=", "+", "-", "@", "\\", " ", "1", "a", "é"]

type Pick = Int where 0 <= it < 13
type Picks = List<Pick> where 1 <= it.size <= 6

test "names of quotes, separators and signs fill two cells too" (first: Picks, second: Picks) {
  sample = Name.of(first.map(n => awkward[n]).join("")) else return
  window = Name.of(second.map(n => awkward[n]).join("")) else return
  expect_names_as_saved(sample, window)
}
