// Why what is found for a subject in a scene is what the design means for that text.
part of subject

pub spec fn Subject.can_be_on(self, background: Rgb) -> Bool {
  @scene.backgrounds.found.has(Spot { surface: @surface, background })
}

pub spec fn Subject.is_judged(self, formula: Formula) -> Bool {
  any background: Rgb { @can_be_on(background) } and every background: Rgb {
    if @can_be_on(background) {
      formula.value(@ink.chain.color.over(background), background) is not none
    }
  }
}

pub spec fn Subject.can_fail(self, formula: Formula) -> Bool {
  any background: Rgb {
    @can_be_on(background) and not reaches(formula, @ink.chain.color, background, @ink.minimum)
  }
}

pub spec fn Subject.has_pair(self, formula: Formula, pair: Pair) -> Bool {
  @can_be_on(pair.background)
    and pair.text == @ink.chain.color.over(pair.background)
    and formula.value(pair.text, pair.background) is some(contrast)
    and identical(pair.contrast, contrast)
    and pair.is_readable == (contrast >= @ink.minimum)
}

pub spec fn Subject.is_lowest(self, formula: Formula, pair: Pair) -> Bool {
  every background: Rgb {
    if @can_be_on(background) {
      formula.value(@ink.chain.color.over(background), background) is some(contrast)
        and pair.contrast <= contrast
    }
  }
}

pub proof fn subject_is_label(subject: Subject, checked: Design, tokens: Tokens, label: Label) {
  require is_scene_of(subject.scene, checked.variants, tokens)
  require is_ink_of(subject.ink, label, tokens)
  claim subject.is_judged(checked.formula) == has_verdict(checked, tokens, subject.surface, label)
  claim subject.can_fail(checked.formula)
    == can_be_unreadable(checked, tokens, subject.surface, label)

  prove every background: Rgb {
    subject.can_be_on(background)
      == meaning.can_have(checked.variants, tokens.colors, subject.surface, background)
  }
}

pub proof fn worst_is_lowest(
  subject: Subject,
  checked: Design,
  tokens: Tokens,
  label: Label,
  worst: Pair,
) {
  require is_scene_of(subject.scene, checked.variants, tokens)
  require is_ink_of(subject.ink, label, tokens)
  require subject.has_pair(checked.formula, worst) and subject.is_lowest(checked.formula, worst)
  claim meaning.is_lowest_contrast(checked, tokens, subject.surface, label, worst.contrast)
}
