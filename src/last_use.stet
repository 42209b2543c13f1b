// Keeps `--mend` from taking away the last use of a color that only themes declare. With that
// advice pasted, the color would pass for a misspelled override, and the file would be refused.
import ./aliases { Source }
import ./assessment { Themes }
import ./design { Design }
import ./scope { Scope }
import ./usage

// The themes' own declarations of one color. `sources` has what each of them names. The colors that
// are `common_or_used_elsewhere` need none of them as a use.
pub type Declarations { sources: Map<Text, Source>, common_or_used_elsewhere: Set<Text> }

pub fn Declarations.new(
  checked: Design,
  themes: Themes,
  scope: Scope,
  color: Text,
) -> Declarations {
  var pasted = checked, sources = Map<Text, Source>()
  for theme, assessed in themes {
    pasted.themes[theme] = assessed.tokens

    // Outside `scope`, an inherited definition may have been replaced since, so it's no use.
    if not scope.has(theme) {
      pasted.themes[theme].colors.retain((_, paint) => paint.is_declared_in(theme))
    }

    if assessed.tokens.colors.get(color) is some(paint) and paint.is_declared_in(theme) {
      sources[theme] = paint.source
    }
  }

  var common_or_used_elsewhere = usage.used_apart_from(pasted, color)
  common_or_used_elsewhere.extend(checked.common.colors.keys())
  Declarations { sources, common_or_used_elsewhere }
}

// Notes that a theme now declares the color with this source, in place of any that it had.
pub fn Declarations.record(edit self, theme: Text, source: Source) { @sources[theme] = source }

// Whether a theme's declaration is all that keeps a color from passing for a misspelled override.
pub fn Declarations.has_last_use(self, theme: Text) -> Bool {
  source = @sources.get(theme) else return false
  source is :alias(name)
    and not @common_or_used_elsewhere.has(name)
    and not @sources.any((other, named) => named == source and other != theme)
}
