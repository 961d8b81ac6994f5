// A window's rate, less what doesn't come from its own element.
import ./backgrounds { BadCorrection, Banded, check_name, with_bands }
import ./energy { Span }
import ./estimates { Estimate, counted }
import ./rates { Window }
import ./runs { Name }
import ./sums { Tally }

type Millionths = Decimal(6)
pub type Factor = Millionths where 0 < it <= 10

// Each net count in the window `other` puts `factor` counts in the window `name`.
pub data Overlap { name: Name, other: Name, factor: Factor }

pub Overlap is Shown {
  fn text(self) -> Text { "{@name}={@other}:{@factor.text().without_trailing_zeros()}" }
}

pub Overlap is FromText {
  misfit = "must be NAME=OTHER:FACTOR, with FACTOR above 0 and at most 10, to six decimals"

  fn read(text: Str) -> Overlap? {
    (name, rest) = text.cut('=')
    (other, factor_text) = (try rest).cut_last(':')
    factor = try Factor.of(try Millionths.read(try factor_text))
    Overlap { name: try Name.of(name), other: try Name.of(other), factor }
  }
}

pub data Source { other: Banded, factor: Factor }

// All that's taken off one window.
pub data Correction { target: Banded, sources: List<Source> }

// Returns a correction for each window that has a band, in the windows' order.
pub fn plan(windows: [Window], bands: [Window], overlaps: [Overlap]) -> List<Correction> {
  banded = with_bands(windows, bands)
  var corrections = banded.map(target => Correction { target, sources: [] })
  for overlap in overlaps {
    edit correction = corrections[position_of(overlap.name, banded, windows)]
    other = banded[position_of(overlap.other, banded, windows)]
    if overlaps.any(any_overlap => any_overlap.name == overlap.other) {
      fail BadCorrection {
        message: "{overlap.other} can't be both a NAME and an OTHER of --overlap",
      }
    }

    if correction.sources.any(source => source.other == other) {
      fail BadCorrection { message: "the overlap {overlap.name}={overlap.other} is given twice" }
    }

    correction.sources.push(Source { other, factor: overlap.factor })
  }

  corrections
}

fn position_of(name: Str, banded: [Banded], windows: [Window]) -> Int {
  check_name(name, windows)
  banded.find_where(target => target.window.name == name)
    else fail BadCorrection { message: "{name} is in an overlap, so it needs a band" }
}

// The energies that a measurement has to cover, to be used in this net rate.
pub fn Correction.spans(self) -> List<Span> {
  claim every span: Span {
    result.has(span) == (@target.needs(span) or any source in @sources { source.other.needs(span) })
  }

  @target.spans() + @sources.flat_map(source => source.other.spans())
}

pub data NetCounts { background: Estimate, overlap: Estimate, net: Estimate }

// The other windows' counts come from this tally too, and not from those of their own net rates.
pub fn Correction.net_counts(self, tally: Tally) -> NetCounts {
  var overlap = counted(0)
  for source in @sources {
    overlap =
      overlap.plus(source.other.less_background(tally).times(source.factor.units, 1_000_000))
  }

  net = @target.less_background(tally).minus(overlap)
  NetCounts { background: @target.background(tally), overlap, net }
}
