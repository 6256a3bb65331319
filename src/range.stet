// An input of a design that may be anywhere from its least to its most.

import ./capacitor { End }

// A single figure is a range whose ends are equal.
pub data Range<T: Plain> { least: T, most: T }

pub inline fn Range.new(least: T, most: T?) -> Range<T> { Range { least, most: most else least } }

// With no end, that's the least.
pub inline fn Range.at(self, end: End?) -> T {
  if end == :high { @most } else { @least }
}

pub inline fn Range.is_single<T: Plain + Equal>(self) -> Bool { @least == @most }
