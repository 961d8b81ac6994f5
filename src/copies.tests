import ./fixtures { catalog_of, id_at, on_detector, run_of }
import ./runs { Calibration }

fn original_at(minute: Int) -> Run { run_of(:sample("A"), minute, [600, 400]) }

fn copy_of(run: Run, others: [Run]) -> RunId? {
  gathered = catalog_of(others + [run])
  Labels(gathered).first_other(run)
}

test "a copy may have another time, detector, sample or calibration" {
  other = each(
    original_at(2),
    on_detector("X0", original_at(1)),
    Run { ..original_at(2), subject: :sample("B") },
    Run { ..original_at(2), calibration: Calibration { ..fixtures.calibration, resolution: 0.2 } },
  )

  expect copy_of(original_at(1), [other]) == other.id
  expect copy_of(other, [original_at(1)]) == id_at(1)
}

test "other counts or times, a reference and the run's own versions aren't copies" {
  other = each(
    Run { ..original_at(2), counts: [400, 600] },
    Run { ..original_at(2), counts: [600, 400, 0] },
    Run { ..original_at(2), real_ms: 50_001 },
    Run { ..original_at(2), live_ms: 40_001 },
    Run { ..original_at(2), subject: :reference([5, 15]) },
    Run { ..original_at(1), subject: :sample("B") },
  )

  expect copy_of(original_at(1), [other]) is none
}

test "copies hold at least 1,000 counts" {
  (last, expected) = each<(u32, RunId?)>((399, none), (400, id_at(2)), (u32.max_value(), id_at(2)))
  other = Run { ..original_at(2), counts: [600, last] }
  expect copy_of(Run { ..other, id: id_at(1) }, [other]) == expected
}

test "the first of the others is named, by detector and then time" {
  expect copy_of(original_at(1), [original_at(3), original_at(2), original_at(10)]) == id_at(2)
  on_x0 = on_detector("X0", original_at(3))
  expect copy_of(original_at(2), [original_at(1), on_x0]) == on_x0.id
}

test "any version of a disputed run counts as a copy" {
  versions = [Run { ..original_at(2), counts: [1] }, original_at(2)]
  expect copy_of(original_at(1), each(copy versions[..], versions.reversed())) == id_at(2)
}
