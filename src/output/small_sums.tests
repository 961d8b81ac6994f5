// Makes sums on two common channels, for the tests of each output.
import ../combine { Combined }
import ../energy { Grid, Scale }
import ../fixtures { catalog_of, reference_at }
import ../rates { Window }
import ../runs { Run }

// This covers the second and third channels of a measurement whose offset has drifted to 0.1 keV.
pub const grid = Grid { scale: Scale { offset: 0.12, gain: 0.02 }, channels: 2 }

pub const iron = Window { name: "Fe", low: 0.12, high: 0.16 }

pub fn with_reference(held: [Run]) -> Combined {
  gathered = catalog_of(held + [reference_at(0, offset: 0.1)])
  combine.combine(gathered, fixtures.usual_policy, grid, [iron.span()])
}
