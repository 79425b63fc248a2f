// How the page writes lengths.
import ./rules/geometry { meter }

// This rounds up to a tenth, so that a way reads as longer than the rope just when it is.
pub fn in_meters(length: Int) -> Text {
  tenths = length.ceil_div(meter / 10)
  "{tenths / 10}.{tenths % 10} m"
}

expect in_meters(4000) == "4.0 m" and in_meters(4001) == "4.1 m"
