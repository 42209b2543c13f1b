// Works out which declarations would mend failing text, one color and one theme at a time.
//
// Every theme either takes its parent's change or is shielded from it, by `choice.take_or_shield`.
// Just two things depend on whether the theme is one that's being mended:
// - If it is, it may get a definition of its own instead. That has to be settled before the next
//   color is tried, so it meets its parent's changes a color at a time, in `mend_color`.
// - If it isn't, it should get no line that it can do without. So it waits for all the changes, and
//   takes them together if it can, in `inherit_changes`.
import ./aliases { Paint }
import ./assessment { Assessment, TextId, Themes, assesses, is_accurate }
import ./choice { Choice, Question, is_unharmed }
import ./design { Design }
import ./last_use { Declarations }
import ./scope { Scope }
import ./tokens { differs_only_in }

// A text that goes from failing to `ok`, with its lowest values.
pub data Mended { text: TextId, before: F64, after: F64 }

// A declaration to paste into a theme. A shield keeps the old definition from its parent's change.
pub data Change { theme: Text, color: Text, paint: Paint, is_shield: Bool, mended: List<Mended> }

// `before` has the themes as they're written, and `after` has them with every change pasted. Both
// have the themes outside `scope` too, since those may inherit a change.
pub data Plan { scope: Scope, changes: List<Change>, before: Themes, after: Themes }

pub data UnknownColor { name: Text }

spec fn are_unharmed(checked: Design, before: Themes, after: Themes) -> Bool {
  every name: Text { after.has(name) == before.has(name) } and every name, theme in before {
    after.get(name) is some(mended) and is_unharmed(checked, theme, mended)
  }
}

// Whether each theme has kept its thresholds, and all but these colors.
spec fn change_only(colors: [Text], before: Themes, after: Themes) -> Bool {
  every name, theme in before {
    after.get(name) is some(mended) and differs_only_in(mended.tokens, theme.tokens, colors)
  }
}

spec fn only_shield_others(changes: [Change], scope: Scope) -> Bool {
  every change in changes { scope.has(change.theme) or change.is_shield }
}

// Fails with the first color that no theme in `scope` has.
pub fn plan(checked: Design, before: Themes, scope: Scope, colors: [Text]) -> Plan {
  proved require assesses(before, checked)
  claim fails == any name in colors {
    every theme, tokens in checked.themes { not (scope.has(theme) and tokens.colors.has(name)) }
  }

  // No theme ends up with an error or with failing text that was `ok`, and the texts that are
  // listed as still failing are just those that do.
  claim if succeeds {
    identical(result.before, before) and are_unharmed(checked, before, result.after)
  }

  // Text is never mended by lowering a threshold, or by a color that the designer didn't offer.
  claim if succeeds { change_only(colors, before, result.after) }

  // A theme that the designer isn't working on is offered nothing but a shield.
  claim if succeeds {
    result.scope == scope and only_shield_others(result.changes, scope)
  }

  for name in colors {
    is_known = checked.themes.any((theme, tokens) => scope.has(theme) and tokens.colors.has(name))
    if not is_known { fail UnknownColor { name } }
  }

  var after = before, changes = List<Change>()
  for color in colors {
    // No turn does harm, so neither do all of them together.
    invariant are_unharmed(checked, before, after) and change_only(colors, before, after)

    changes.append(mend_color(checked, edit after, scope, color))
  }

  for theme in before.keys() {
    invariant are_unharmed(checked, before, after) and change_only(colors, before, after)

    if not scope.has(theme) {
      changes.append(inherit_changes(checked, edit after, theme, colors))
    }
  }

  // The sort is stable, so each shield follows the change that it's for.
  changes.sort_by(change => colors.find(change.color) else panic("only these colors change"))
  Plan { scope, changes, before, after }
}

// A theme only takes on its parent's change when its own turn comes, which is after its parent's.
// Until then, `themes` has it as it was when this color's turn began. A theme outside `scope` has
// no turn.
fn mend_color(checked: Design, edit themes: Themes, scope: Scope, color: Text) -> List<Change> {
  proved require every _, theme in themes { is_accurate(checked, theme) }
  claim are_unharmed(checked, old themes, themes) and change_only([color], old themes, themes)
  claim only_shield_others(result, scope)

  var declarations = Declarations(checked, themes, scope, color), changes = List<Change>()
  for theme in themes.keys() {
    invariant are_unharmed(checked, old themes, themes) and change_only([color], old themes, themes)

    if not scope.has(theme) or not themes[theme].tokens.colors.has(color) { continue }
    question = Question { theme, color, must_keep_source: declarations.has_last_use(theme) }
    offered = parents_change(checked, themes, theme, color)
    best = choice.choose(checked, themes[theme], question, offered)
    if change_for(theme, color, themes[theme], best) is some(change) {
      declarations.record(theme, change.paint.source)
      changes.push(change)
    }

    themes[theme] = best.after
  }

  changes
}

// Gives a theme that isn't being mended the changes that its parent has by now. Only if together
// they'd harm it does it take them one at a time, and get a shield from each that does harm.
fn inherit_changes(
  checked: Design,
  edit themes: Themes,
  theme: Text,
  colors: [Text],
) -> List<Change> {
  proved require every _, each in themes { is_accurate(checked, each) }
  claim are_unharmed(checked, old themes, themes) and change_only(colors, old themes, themes)
  claim every change in result { change.is_shield }

  offers = colors.filter_map(color => (color, try parents_change(checked, themes, theme, color)))
  if offers.is_empty() { return [] }

  var pasted = copy themes[theme].tokens
  for (color, offered) in offers {
    invariant differs_only_in(pasted, themes[theme].tokens, colors)

    pasted.colors[color] = offered
  }

  if choice.try_tokens(checked, themes[theme], pasted) is some(after) {
    themes[theme] = after
    return []
  }

  var shields = List<Change>()
  for (color, offered) in offers {
    invariant are_unharmed(checked, old themes, themes) and change_only(colors, old themes, themes)

    chosen = choice.take_or_shield(checked, themes[theme], color, offered)
    if change_for(theme, color, themes[theme], chosen) is some(shield) { shields.push(shield) }
    themes[theme] = chosen.after
  }

  shields
}

// Returns the definition that a theme's parent has by now, if the theme would inherit it in place
// of a different one.
fn parents_change(checked: Design, themes: Themes, theme: Text, color: Text) -> Paint? {
  parent = try checked.parents.get(theme)
  offered = try themes[parent].tokens.colors.get(color)
  current = themes[theme].tokens.colors[color]
  if current.is_declared_in(theme) or current == offered { none } else { offered }
}

// Returns the declaration that a choice needs, if it needs one.
fn change_for(theme: Text, color: Text, before: Assessment, chosen: Choice) -> Change? {
  if chosen.action is :leave { return none }
  after = chosen.after
  mended = before.failing
    .filter(text => not after.failing.has(text))
    .map(text => Mended { text, before: before.lowest[text], after: after.lowest[text] })
  Change {
    theme,
    color,
    paint: after.tokens.colors[color],
    is_shield: chosen.action is :shield,
    mended,
  }
}
