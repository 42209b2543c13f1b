// Writes what is found for each piece of text in each theme.
import io
import ./aliases
import ./color { Rgb }
import ./design { Design }
import ./formula { Formula }
import ./meaning { can_be_unreadable, has_failure, has_verdict, is_checkable }
import ./nesting { Spot }
import ./origin { Origin }
import ./scene { Ink, Scene }
import ./scope { Scope }
import ./subject { Judgment, Subject, subject_is_label }
import ./tokens { Tokens }
import ./verdict { Pair, Unjudged }

// Which pairs are listed in full, below the line that sums up each piece of text.
pub type Show =
  | few      // the five failing pairs with the shortest nestings, and the worst one
  | failing  // every failing pair
  | all      // every pair

const few_pairs = 5

pub data Tally { readable: Size = 0, failing: Size = 0, errors: Size = 0 }

// The report can be far larger than the design, so it's passed to `add` a piece at a time.
pub fn write(checked: Design, scope: Scope, show: Show, add: fn([u8]) fails io.Error) -> Tally {
  claim if succeeds {
    (result.errors == 0) == every theme, tokens in checked.themes {
      if scope.has(theme) { is_checkable(checked, tokens) }
    }
  }

  claim if succeeds {
    (result.failing > 0)
      == any theme, tokens in checked.themes { scope.has(theme) and has_failure(checked, tokens) }
  }

  var tally = Tally {}
  for theme, tokens in checked.themes {
    if not scope.has(theme) { continue }
    add("theme {theme}\n")
    write_theme(checked, tokens, show, edit tally, add)
    add("\n")
  }

  add(tally.summary())
  tally
}

fn write_theme(
  checked: Design,
  tokens: Tokens,
  show: Show,
  edit tally: Tally,
  add: fn([u8]) fails io.Error,
) {
  claim if succeeds {
    (tally.errors == 0) == (old tally.errors == 0 and is_checkable(checked, tokens))
  }

  claim if succeeds {
    (tally.failing > 0) == (old tally.failing > 0 or has_failure(checked, tokens))
  }

  themed = Scene(checked.variants, tokens) catch unusable {
    for mistake in unusable.mistakes { add("  ERROR  {mistake}\n") }
    add("         No text was checked in this theme.\n")
    tally.errors += unusable.mistakes.size
    return
  }

  for surface, look in themed.looks {
    spec before = tally
    spec labels = checked.variants[surface].labels
    for done, ink in look.inks {
      invariant (tally.errors == 0)
        == (before.errors == 0
          and every at in 0..done { has_verdict(checked, tokens, surface, labels.value_at(at)) })
      invariant (tally.failing > 0)
        == (before.failing > 0 or any at in 0..done {
          has_verdict(checked, tokens, surface, labels.value_at(at))
            and can_be_unreadable(checked, tokens, surface, labels.value_at(at))
        })

      text = Subject { scene: themed, surface, ink }
      proof subject_is_label(text, checked, tokens, labels.value_at(done))
      write_text(text, checked.formula, show, edit tally, add)
    }
  }
}

fn Tally.summary(self) -> Text {
  pairs = (@readable + @failing).with_noun("pair", "pairs")
  errors = @errors.with_noun("error", "errors")
  "Checked {pairs}: {@readable.with_commas()} readable, {@failing.with_commas()} failing, {errors}.\n"
}

fn write_text(
  text: Subject,
  formula: Formula,
  show: Show,
  edit tally: Tally,
  add: fn([u8]) fails io.Error,
) {
  claim if succeeds {
    (tally.errors == 0) == (old tally.errors == 0 and text.is_judged(formula))
  }

  claim if succeeds {
    (tally.failing > 0)
      == (old tally.failing > 0 or (text.is_judged(formula) and text.can_fail(formula)))
  }

  // Text is marked `ok` just when no background makes it fail, and with the lowest value of them
  // all.
  claim every mark_for(_) returned mark {
    mark == if text.can_fail(formula) { "FAIL" } else { "ok" }
  }

  claim before sum_up(_, _, lowest) {
    text.has_pair(formula, lowest) and text.is_lowest(formula, lowest)
  }

  // Each pair that's listed is real, and text that fails has some failing pair listed.
  claim before describe_pair(_, shown) { text.has_pair(formula, shown) }
  claim if succeeds and text.is_judged(formula) and text.can_fail(formula) {
    any describe_pair(_, shown) returned _ { not shown.is_readable }
  }

  title = "{text.scene.looks[text.surface].name} / {text.ink.name} (line {text.ink.line})"
  chain = "         text: {aliases.describe(text.ink.chain.links)}\n"
  Judgment { pairs, worst } = text.judge(formula) catch unjudged {
    add("  ERROR  {title}: {unjudged.reason}\n{chain}{describe_unjudged(text, unjudged)}")
    tally.errors += 1
    return
  }

  failing = pairs.filter(pair => not pair.is_readable)
  prove failing.is_empty() == not text.can_fail(formula)
  tally.failing += failing.size
  tally.readable += pairs.size - failing.size

  add("  {mark_for(failing).pad_end(7)}{title}: {sum_up(text.ink, pairs, worst)}\n")

  listed = match show {
    :few => shortest_and_worst(failing, worst)
    :failing => copy failing
    :all => pairs
  }

  if not listed.is_empty() { add(chain) }
  for done, pair in listed {
    invariant if any each in listed[..done] { not each.is_readable } {
      any describe_pair(_, shown) returned _ { not shown.is_readable }
    }

    add(describe_pair(text, pair))
  }

  unlisted = failing.size - listed.size
  if unlisted > 0 {
    add("         and {unlisted.with_commas()} more, which --show failing lists\n")
  }
}

fn mark_for(failing: [Pair]) -> Str {
  if failing.is_empty() { "ok" } else { "FAIL" }
}

fn sum_up(ink: Ink, pairs: [Pair], worst: Pair) -> Text {
  readable = pairs.count(pair => pair.is_readable).with_commas()
  "lowest {rounded_down(worst.contrast)}, needs {ink.minimum} ({ink.threshold}), "
    + "readable on {readable} of {pairs.size.with_noun("background", "backgrounds")}"
}

fn shortest_and_worst(failing: [Pair], worst: Pair) -> List<Pair> {
  claim every pair in result {
    identical(pair, worst) or any each in failing { identical(pair, each) }
  }

  claim failing.size == 0 or identical(result.first(), failing.first())

  var few = copy failing.first_items(few_pairs)
  if not worst.is_readable { few.push_unique(worst) }
  few
}

fn describe_pair(text: Subject, pair: Pair) -> Text {
  outcome = if pair.is_readable { "is readable" } else { "fails" }
  "         {pair.text.hex()} on {pair.background.hex()} {outcome} at {rounded_down(pair.contrast)}\n"
    + describe_background(text, pair.background)
}

fn describe_unjudged(text: Subject, unjudged: Unjudged) -> Text {
  seen = text.ink.chain.color.over(unjudged.background)
  "         {seen.hex()} on {unjudged.background.hex()} has no contrast\n"
    + describe_background(text, unjudged.background)
}

// Gives the nesting, and then the layers that show, each with the color that it ends up as.
fn describe_background(text: Subject, background: Rgb) -> Text {
  Origin { path, layers } = Origin(text.scene, Spot { surface: text.surface, background })
  names = path.map(surface => text.scene.looks[surface].name)
  var lines = "           nesting: {names.join(" > ")}\n"
  for layer in layers {
    chain = aliases.describe(layer.chain.links)
    lines.add("           {layer.seen.hex()} at {names[layer.depth]}: {chain}\n")
  }

  lines
}

// Rounding to the nearest could show a failing 4.499 as 4.50, which would seem to pass.
pub fn rounded_down(contrast: F64) -> Text {
  nearest = contrast.round_to(2)
  (if nearest > contrast { nearest - 0.01 } else { nearest }).to_fixed(2)
}
