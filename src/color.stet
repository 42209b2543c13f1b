// Colors with whole channel values, and the one rule by which they are rounded.
import codec

pub type Percent = Int where 0 <= it <= 100

// An opaque color, as it appears on the screen.
pub data Rgb { red: u8, green: u8, blue: u8 }

// A color that may be translucent. An alpha of 255 is opaque.
pub data Rgba { rgb: Rgb, alpha: u8 }

pub const transparent = Rgba { rgb: Rgb { red: 0, green: 0, blue: 0 }, alpha: 0 }

// The rounding rule: `whole` is the integer nearest to the fraction, and a half goes up.
pub spec fn rounds_to(numerator: Int, denominator: Int, whole: Int) -> Bool {
  -denominator < 2 * (whole * denominator - numerator) <= denominator
}

// Whether `mixed` is the rounded average of two channels, weighted by the top one's alpha.
pub spec fn is_mix(top: Int, alpha: Int, behind: Int, mixed: Int) -> Bool {
  rounds_to(top * alpha + behind * (255 - alpha), 255, mixed)
}

fn mix(top: u8, alpha: u8, behind: u8) -> u8 {
  claim is_mix(top, alpha, behind, result)

  // Rounding never makes a channel lighter or darker than both of the colors that went into it.
  claim min(top, behind) <= result <= max(top, behind)
  claim never panics

  u8(divide_rounded(Int(top) * alpha + Int(behind) * (255 - alpha), 255))
}

fn divide_rounded(numerator: Int, denominator: Int) -> Int {
  (2 * numerator + denominator) / (2 * denominator)
}

pub fn Rgba.is_opaque(self) -> Bool { @alpha == 255 }

// Returns what is seen when this color is painted over another.
pub fn Rgba.over(self, behind: Rgb) -> Rgb {
  claim is_mix(@rgb.red, @alpha, behind.red, result.red)
  claim is_mix(@rgb.green, @alpha, behind.green, result.green)
  claim is_mix(@rgb.blue, @alpha, behind.blue, result.blue)
  claim if @alpha == 255 { result == @rgb }
  claim if @alpha == 0 { result == behind }

  Rgb {
    red: mix(@rgb.red, @alpha, behind.red),
    green: mix(@rgb.green, @alpha, behind.green),
    blue: mix(@rgb.blue, @alpha, behind.blue),
  }
}

// Returns this color with a share of its opacity, as `ink at 60%` does.
pub fn Rgba.faded(self, opacity: Percent) -> Rgba {
  claim result.rgb == @rgb and rounds_to(@alpha * opacity, 100, result.alpha)
  claim result.alpha <= @alpha

  Rgba { rgb: @rgb, alpha: u8(divide_rounded(Int(@alpha) * opacity, 100)) }
}

// Reads the digits after a `#`, which are RGB, RGBA, RRGGBB or RRGGBBAA, as in CSS.
pub fn from_hex(digits: Str) -> Rgba? {
  pairs: Text = if digits.size <= 4 {
    digits.char_list().map(c => "{c}{c}").join("")
  } else {
    digits
  }

  match try codec.from_hex(pairs) {
    [red, green, blue] => Rgba { rgb: Rgb { red, green, blue }, alpha: 255 }
    [red, green, blue, alpha] => Rgba { rgb: Rgb { red, green, blue }, alpha }
    else => none
  }
}

pub fn Rgb.hex(self) -> Text { "#{codec.hex([@red, @green, @blue]).upper_ascii()}" }

pub fn Rgba.hex(self) -> Text {
  if @is_opaque() { @rgb.hex() } else { @rgb.hex() + codec.hex([@alpha]).upper_ascii() }
}
