// Energies, and the scales that tie them to channel numbers.

// An exact energy in keV. Its unit, the ninth place, is a micro-electronvolt.
pub type Kev = Decimal(9)

// X-rays end far below 1,000 keV, and these ranges keep all arithmetic on energies inside an Int.
pub type Energy = Kev where 0 <= it <= 1000, "must be from 0 to 1000 keV"
pub type Width = Kev where 0 < it <= 1000, "must be above 0 and at most 1000 keV"
pub type Offset = Kev where -1000 <= it <= 1000

pub const max_channels = 65_536
pub type ChannelCount = Int where 1 <= it <= max_channels

// Channel n holds the energies from `edge(n)` up to, but not including, `edge(n + 1)`.
pub data Scale { offset: Offset, gain: Width }

pub fn Scale.edge(self, channel: Int) -> Kev {
  require 0 <= channel <= max_channels
  claim result.units == @offset.units + @gain.units * channel

  Kev.units(@offset.units + @gain.units * channel)
}

// The energies from `low` up to `high`.
pub data Span { low: Kev, high: Kev } where low <= high

pub fn Span.covers(self, other: Span) -> Bool { @low <= other.low and other.high <= @high }

// The common channels onto which every measurement is moved.
pub data Grid { scale: Scale, channels: ChannelCount }

expect Scale { offset: -0.1, gain: 0.02 }.edge(10) == 0.1

pub fn kev_text(value: Kev) -> Text { value.text().without_trailing_zeros() }

expect kev_text(6.4) == "6.4" and kev_text(20) == "20"
