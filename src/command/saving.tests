// What --out replaces, what it refuses to, and saves that fail.
import server/scenarios {
  check_all_or_nothing, check_concurrent, read_file, run_command, write_file,
}
import ../fixtures { file_of, run_of }
import ../main { refusal, small_grid, with_small_files }

test "an empty file, a text or an earlier result is replaced" with scenarios {
  with_small_files(() => {
    expect run_command("a.ore ref.ore -o fresh.csv").exit_code == 0
    fresh = read_file("fresh.csv") else panic("it was saved")
    expect run_command("b.ore ref.ore -o earlier.csv").exit_code == 0
    write_file("empty.csv", "")
    write_file("a.ore.txt", "OREGANO\n")
    for out in ["earlier.csv", "empty.csv", "a.ore.txt"] {
      expect run_command("a.ore ref.ore -o {out}").exit_code == 0
      expect read_file(out) == fresh
    }
  })
}

test "a raw file is never overwritten, whether or not it's an input" with scenarios {
  with_small_files(() => {
    for out in ["a.ore", "b.ore"] {
      before = scenarios.read_file_bytes(out)
      expect run_command("-o {out} a.ore ref.ore")
        == refusal("--out names an .ore file, which won't be overwritten")
      expect scenarios.read_file_bytes(out) == before
    }
  })
}

fn expect_kept(out: Str, contents: [u8], description: Str) {
  write_file(out, contents)
  expect run_command("a.ore ref.ore -o {out}")
    == refusal("--out names {description}, which won't be overwritten")
  expect scenarios.read_file_bytes(out) == copy contents
}

fn raw_file() -> List<u8> { file_of([run_of(:sample("A"), 30, [1, 2])]) }

test "a damaged raw file is known by its name" with scenarios {
  with_small_files(() => {
    for contents in [concat(["X", raw_file()[1..]]), concat(["OR"]), []] {
      for out in ["dam.ore", "DAM.ORE"] { expect_kept(out, contents, "an .ore file") }
    }
  })
}

test "a raw file under another name is known by its contents, even if damaged" with scenarios {
  with_small_files(() => {
    for contents in [raw_file(), raw_file()[..4]] {
      expect_kept("run.dat", contents, "an .ore file")
    }

    for contents in [
      concat(["X", raw_file()[1..]]),
      concat([List.filled(8192, u8(0)), raw_file()]),
      concat([List.filled(4095, u8(0xff)), [0]]),
    ] {
      expect_kept("run.dat", contents, "a binary file that may be a damaged .ore file")
    }
  })
}

test "an output that can't be looked at is left alone" with scenarios {
  with_small_files(() => {
    write_file("run.dat", raw_file())
    scenarios.main_host().edit_disk(disk => { disk.denied = ["run.dat"] })
    expect run_command("a.ore ref.ore -o run.dat").exit_code == 3
    expect scenarios.read_file_bytes("run.dat") == raw_file()
  })
}

test "an output that can't be saved gives exit code 3" with scenarios {
  with_small_files(() => {
    expect run_command("a.ore ref.ore -o missing/sums.csv").exit_code == 3
  })
}

test "whatever fails, the saved spectra are the old ones or the new ones" with scenarios {
  with_small_files(() => {
    write_file("sums.csv", "earlier results\n")
    check_all_or_nothing("a.ore ref.ore {small_grid} -o sums.csv")
  })
}

test "two runs that save to one file don't mix their spectra" with scenarios {
  with_small_files(
    () => check_concurrent(
      "a.ore ref.ore {small_grid} -o sums.csv",
      "b.ore ref.ore {small_grid} -o sums.csv",
    )
  )
}
