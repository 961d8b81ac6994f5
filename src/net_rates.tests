import ./fixtures { windows_of }

test "an overlap is split at its first = and its last :" {
  expect Overlap.read("Zn: Kα=Cu=a:b:0.000001")
    == Overlap { name: "Zn: Kα", other: "Cu=a:b", factor: 0.000001 }
  expect "{Overlap { name: "Zn", other: "Cu", factor: 0.03 }}" == "Zn=Cu:0.03"
  expect Overlap.read(each("", "Zn", "Zn=Cu", "Zn:1=Cu", "=Cu:1", "Zn=:1", "Zn=Cu:")) is none
}

test "a factor is above 0 and at most 10, with up to six decimals" {
  for good in ["10", "9.999999", "1e-3", "0.1000000"] {
    expect Overlap.read("Zn=Cu:{good}") is not none
  }

  for bad in ["0", "-0.1", "10.000001", "0.0000001", "0.1234567", "nan", " 1"] {
    expect Overlap.read("Zn=Cu:{bad}") is none
  }
}

fn planned(overlaps: Str) -> List<Correction> {
  plan(
    windows_of("A=1:2 Bare=2:3 B=3:4 C=3:4 Twin=5:6 Twin=6:7"),
    windows_of("C=8:9 B=8:9 A=0:1"),
    overlaps.words().map(word => Overlap.read(word) else panic("it's an overlap")),
  )
}

fn sources_of(overlaps: Str) -> List<Text> {
  planned(overlaps).flat_map(correction => correction.sources.map(source => {
    "{correction.target.window.name}={source.other.window.name}:{source.factor.units}"
  }))
}

test "a window may have several others, and be the other of several" {
  expect sources_of("A=B:0.5 A=C:2") == ["A=B:500000", "A=C:2000000"]
  expect sources_of("C=A:1 B=A:0.1") == ["B=A:100000", "C=A:1000000"]
}

test "an overlap that breaks a rule is refused, and the message says which" {
  (overlaps, message) = each(
    ("X=A:1", "X must name exactly one window, but names 0"),
    ("A=X:1", "X must name exactly one window, but names 0"),
    ("A=Twin:1", "Twin must name exactly one window, but names 2"),
    ("Bare=A:1", "Bare is in an overlap, so it needs a band"),
    ("A=Bare:1", "Bare is in an overlap, so it needs a band"),
    ("A=A:1", "A can't be both a NAME and an OTHER of --overlap"),
    ("A=B:1 B=C:1", "B can't be both a NAME and an OTHER of --overlap"),
    ("B=C:1 A=B:1", "B can't be both a NAME and an OTHER of --overlap"),
    ("A=B:1 A=C:1 A=B:2", "the overlap A=B is given twice"),
    ("A=B:1 A=B:1", "the overlap A=B is given twice"),
  )

  expect planned(overlaps) fails BadCorrection(bad) and bad.message == message
}
