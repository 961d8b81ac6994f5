import ./fixtures { catalog_of, id_at, on_detector, run_of }

fn original() -> Run { run_of(:sample("A"), 1, [5, 6]) }

test "copies of a run are one run" {
  entry = catalog_of([original(), original(), original()]).entries[id_at(1)]
  expect entry == Entry { versions: [original()], copies: 3 }
  expect not entry.is_disputed()
}

test "copies that differ in any way are disputed, even by a minority" {
  changed = each(
    Run { ..original(), counts: [5, 7] },
    Run { ..original(), live_ms: 1 },
    Run { ..original(), subject: :sample("B") },
    Run { ..original(), subject: :reference([5, 15]) },
  )

  expect catalog_of([original(), changed, original()]).entries[id_at(1)].is_disputed()
}

test "equal counts from another time or detector are another run" {
  other = each(Run { ..original(), id: id_at(2) }, on_detector("X2", original()))
  expect catalog_of([original(), other]).entries.size == 2
}
