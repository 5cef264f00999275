// How a number is written on the screen, and read from what's typed or from a file.
import ./surface { Places }

// Rounds a number for the screen, where "-0.00" would only confuse.
pub fn fixed(value: F64, places: Places) -> Text {
  is_zero = value.abs().to_fixed(places) == (0.0).to_fixed(places)
  (if is_zero { 0.0 } else { value }).to_fixed(places)
}

// Takes millimeters.
pub fn small_length(length: F64) -> Text {
  if length.abs() < 1.0 { "{fixed(length * 1000.0, 1)} µm" } else { "{fixed(length, 3)} mm" }
}

expect fixed(-0.001, 2) == "0.00" and fixed(-0.006, 2) == "-0.01"
expect small_length(0.01234) == "12.3 µm" and small_length(2.5) == "2.500 mm"

// A figure that's cut short reads as another, so each is given in shorter and shorter wordings.
// Returns nothing if none of them fits.
pub fn first_that_fits(wordings: [Text], room: Int) -> Text {
  wordings.first_where(wording => wording.char_count() <= room) else ""
}

// Accepts a fraction too, since lenses are usually published with radii and not curvatures.
pub fn parse_number(text: Str) -> F64? {
  (top, bottom) = text.cut('/')
  value = (try top.trim().to_float()) / (try (bottom else "1").trim().to_float())
  if value.is_finite() { value } else { none }
}

expect parse_number("-.5") == -0.5 and parse_number("1/-50") == -0.02
expect parse_number(each("-", "1,5", "1/0", "1/", "1/2/3", "1e999")) is none
