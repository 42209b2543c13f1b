// Which themes are reported or mended. The others are still checked for errors.
pub type Scope = every_theme | only(Text)

pub fn Scope.has(self, theme: Text) -> Bool {
  claim result == (self is :every_theme or self == :only(theme))

  match self {
    :every_theme => true
    :only(name) => theme == name
  }
}
