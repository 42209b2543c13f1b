// Passes over hopeless definitions of a color, far more quickly than a theme can be assessed with
// each. It follows no alias again, and stops at the first pair that settles a question.
import ./aliases { Paint }
import ./assessment { Assessment, TextId }
import ./color { Rgba }
import ./design { Design }
import ./formula { Formula }
import ./nesting { Backgrounds }
import ./scene { Scene }

// `scene` is that of the theme `before` the color `name` changes.
pub type Preview { formula: read Formula, before: read Assessment, scene: Scene, name: Text }

pub fn Preview.new(checked: Design, before: Assessment, name: Text) -> Preview {
  themed = Scene(checked.variants, before.tokens) catch _ { panic("an assessed theme is sound") }
  Preview { formula: checked.formula, before, scene: themed, name }
}

// False only if a definition mends none of `failing`, gives the theme an error or breaks a text
// that was `ok`.
pub fn Preview.may_help(self, definition: Paint, failing: Set<TextId>) -> Bool {
  value = aliases.resolve(@before.tokens.colors, definition).color catch _ { return false }
  backgrounds = @backgrounds_with(value) else return false
  failing.any(text => @is_ok(text, value, backgrounds))
    and @before.lowest.all(
      (text, _) => @before.failing.has(text) or @is_ok(text, value, backgrounds)
    )
}

// Returns none if a root would be see-through.
fn Preview.backgrounds_with(self, value: Rgba) -> Backgrounds? {
  var surfaces = @scene.backgrounds.surfaces
  for at, look in @scene.looks {
    chain = look.background else continue
    fill = chain.color_with(@name, value)
    if surfaces[at].is_root and not fill.is_opaque() { return none }
    surfaces[at].fill = fill
  }

  Backgrounds(surfaces)
}

fn Preview.is_ok(self, text: TextId, value: Rgba, backgrounds: Backgrounds) -> Bool {
  ink = @scene.looks[text.surface].inks[text.position]
  top = ink.chain.color_with(@name, value)
  backgrounds.of(text.surface).all(behind => {
    @formula.value(top.over(behind), behind) is some(contrast) and contrast >= ink.minimum
  })
}
