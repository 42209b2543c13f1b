// Helpers that the tests of several modules share.
import ./color { Rgb, Rgba }

pub fn rgba(digits: Str) -> Rgba {
  color.from_hex(digits) else panic("a test names a real color")
}

pub fn rgb(digits: Str) -> Rgb { rgba(digits).rgb }
