// A window's rate, less what doesn't come from its own element.
import ./backgrounds { Banded }
import ./estimates { Estimate, counted }
import ./sums { Tally }

pub data NetCounts { background: Estimate, overlap: Estimate, net: Estimate }

pub fn net_counts(target: Banded, tally: Tally) -> NetCounts {
  NetCounts {
    background: target.background(tally),
    overlap: counted(0),
    net: target.less_background(tally),
  }
}
