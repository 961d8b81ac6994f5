import ../fixtures { run_of }
import ./small_sums { with_reference }

pub fn spectra_text(combined: Combined) -> Text {
  var text = ""
  write_spectra(combined, piece => text.add(piece.utf8_lossy()))
  text
}

test "the spectra hold every count, by sample name" {
  combined =
    with_reference([run_of(:sample("B, fine"), 1, [1, 2, 3, 4]), run_of(:sample("=A"), 2, [5])])
  expect spectra_text(combined) == """
    sample,live_seconds,channel,from_kev,to_kev,counts
    "'=A","40.000","below","","0.12","5"
    "'=A","40.000","0","0.12","0.14","0"
    "'=A","40.000","1","0.14","0.16","0"
    "'=A","40.000","above","0.16","","0"
    "B, fine",40.000,below,,0.12,1
    "B, fine",40.000,0,0.12,0.14,2
    "B, fine",40.000,1,0.14,0.16,3
    "B, fine",40.000,above,0.16,,4

    """
}
