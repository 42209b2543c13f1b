// Components, their states, and which may sit inside which.
import graph
import ./aliases { Paint }
import ./reader { Mistake }

// The state that every component has without declaring it.
pub const default_state = "default"

// A piece of text, with the name of the threshold that it has to reach.
pub data Label { paint: Paint, threshold: Text, line: Int }

// Something that a component may sit directly inside. With no state, any state will do.
pub data Parent { component: Text, state: Text? }

// A parent as an `inside` names it, with the line of each of its names.
pub data Inside { parent: Parent, component_line: Int, state_line: Int? }

// One component in one state, with all that the state inherits.
pub data Variant {
  component: Text,
  state: Text,
  line: Int,
  is_root: Bool,
  insides: List<Inside>,
  background: Paint?,
  labels: Map<Text, Label>,
}

pub fn Variant.name(self) -> Text {
  if @state == default_state { @component } else { "{@component}:{@state}" }
}

fn Variant.parents(self) -> List<Parent> { @insides.map(inside => inside.parent) }

pub spec fn is_painted_with(variant: Variant, paint: Paint) -> Bool {
  variant.background == paint or any _, label in variant.labels { label.paint == paint }
}

pub fn paints_of(variant: Variant) -> List<Paint> {
  claim every paint: Paint { result.has(paint) == is_painted_with(variant, paint) }

  var paints = variant.labels.map((_, label) => label.paint)
  if variant.background is some(paint) { paints.push(paint) }
  paints
}

pub spec fn may_sit_inside(inner: Variant, outer: Variant) -> Bool {
  any inside in inner.insides {
    inside.parent.component == outer.component
      and (inside.parent.state is none or inside.parent.state == outer.state)
  }
}

// The two ways in which an `inside` can name a variant.
fn Variant.in_any_state(self) -> Parent { Parent { component: @component, state: none } }
fn Variant.in_this_state(self) -> Parent { Parent { component: @component, state: @state } }

// Returns, for each variant, the positions of those that may sit directly inside it.
pub fn children_of_each(variants: [Variant]) -> List<List<Size>> {
  claim result.size == variants.size
  claim every outer in 0..variants.size {
    every inner: Size {
      result[outer].has(inner)
        == (inner < variants.size and may_sit_inside(variants[inner], variants[outer]))
    }
  }

  index = index_by_parent(variants)
  variants.map(outer => listed(index, outer.in_any_state()) + listed(index, outer.in_this_state()))
}

type Index = Map<Parent, List<Size>>

fn listed(index: Index, parent: Parent) -> List<Size> { index.get(parent) else List<Size>() }

spec fn is_listed(index: Index, parent: Parent, inner: Size) -> Bool {
  index.get(parent) is some(inners) and inners.has(inner)
}

fn index_by_parent(variants: [Variant]) -> Index {
  claim every parent: Parent {
    every inner: Size {
      is_listed(result, parent, inner)
        == (inner < variants.size
          and any inside in variants[inner].insides { inside.parent == parent })
    }
  }

  var index = Index()
  for at, variant in variants { list_under(edit index, variant.parents(), at) }

  index
}

fn list_under(edit index: Index, parents: [Parent], added: Size) {
  claim every parent: Parent {
    every inner: Size {
      is_listed(index, parent, inner)
        == (is_listed(old index, parent, inner) or (inner == added and parents.has(parent)))
    }
  }

  for done, each in parents {
    invariant every parent: Parent {
      every inner: Size {
        is_listed(index, parent, inner)
          == (is_listed(old index, parent, inner)
            or (inner == added and parents[..done].has(parent)))
      }
    }

    index.get_or_insert(each, []).push(added)
  }
}

// Fails if a misspelled parent or a forgotten `inside` would leave some text unchecked.
pub fn check_nesting(variants: [Variant]) {
  declared = Set.of(variants.flat_map(variant => [variant.in_any_state(), variant.in_this_state()]))
  for variant in variants {
    inside = variant.insides.first_where(each => not declared.has(each.parent)) else continue
    parent = inside.parent
    name = if parent.state is some(state) { "{parent.component}:{state}" } else { parent.component }
    has_component = declared.has(Parent { ..parent, state: none })
    fail Mistake {
      line: if has_component { inside.state_line } else { inside.component_line },
      message: "`{variant.name()}` is inside `{name}`, which isn't declared",
    }
  }

  nesting = graph.Graph.of_lists(
    children_of_each(variants).map(children => children.map(child => Int(child)))
  )
  is_reached = nesting.descendants(variants.map(variant => variant.is_root))
  if is_reached.find(false) is some(at) {
    message = "`{variants[at].name()}` isn't a `root`, and no `inside` leads from it to one"
    fail Mistake { line: variants[at].line, message }
  }
}
