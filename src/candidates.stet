// The new definitions that `--mend` tries for a color.
import big { Integer }
import ./aliases { Paint, Palette }
import ./color { Percent, Rgb, Rgba }

const black = Rgba { rgb: Rgb { red: 0, green: 0, blue: 0 }, alpha: 255 }
const white = Rgba { rgb: Rgb { red: 255, green: 255, blue: 255 }, alpha: 255 }

const digit_chars = ascii_set("0123456789")

// Returns what could replace a definition in a sound theme, the most preferred first.
pub fn alternatives(palette: Palette, definition: Paint) -> List<Paint> {
  opacities(definition.opacity).map(opacity => Paint { ..definition, opacity })
    + siblings(palette, definition).map(name => Paint { ..definition, source: :alias(name) })
    + shades(palette, definition).map(shade => Paint { ..definition, source: :literal(shade) })
}

// The sort is stable, so the higher of two that are as near comes first.
fn opacities(start: Percent) -> List<Percent> {
  if start == 100 { return [] }
  List.filled_by(100, n => Percent(100 - n)).sorted_by(percent => (percent - start).abs())
}

data Sibling { name: Text, distance: Integer }

// Returns the other colors of the scale that an alias names, such as `red-700` for `red-600`.
fn siblings(palette: Palette, definition: Paint) -> List<Text> {
  :alias(source) = definition.source else return []
  (stem, number) = split_number(source) else return []
  var found = List<Sibling>()
  for name in palette.keys().sorted() {
    (other_stem, other_number) = split_number(name) else continue
    if other_stem != stem or name == source { continue }
    found.push(Sibling { name, distance: other_number.sub(number).abs() })
  }

  found.sort_with((a, b) => a.distance.compare(b.distance) < 0)
  found.map(sibling => sibling.name)
}

// A name may end in more digits than an Int holds.
fn split_number(name: Str) -> (Str, Integer)? {
  stem = name.trim_end_chars(digit_chars)
  (stem, try Integer.parse_decimal(name.trim_prefix(stem), max_digits: name.size))
}

fn shades(palette: Palette, definition: Paint) -> List<Rgba> {
  source = aliases.resolve(palette, Paint { ..definition, opacity: 100 }) catch _ {
    panic("the theme is sound")
  }

  var found = List<Rgba>()
  for percent in 1..=100 {
    for top in [black, white] {
      found.push(Rgba { ..source.color, rgb: top.faded(percent).over(source.color.rgb) })
    }
  }

  found
}
