// Helpers that the tests of several modules share.
import ./color { Rgb, Rgba }

pub fn rgba(digits: Str) -> Rgba {
  color.from_hex(digits) else panic("a test names a real color")
}

pub fn rgb(digits: Str) -> Rgb { rgba(digits).rgb }

// The contrast ratio of WCAG 2.
pub const wcag = """
  formula linear(v) = if v <= 0.04045 then v / 12.92 else ((v + 0.055) / 1.055) ^ 2.4
  formula luminance(c: color) =
    0.2126 * linear(c.red / 255) + 0.7152 * linear(c.green / 255) + 0.0722 * linear(c.blue / 255)
  formula ratio(a, b) = (max(a, b) + 0.05) / (min(a, b) + 0.05)
  formula contrast(text: color, background: color) = ratio(luminance(text), luminance(background))
  """
