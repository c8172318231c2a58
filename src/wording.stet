// Puts effects and numbers into the technician's words.
import unicode
import ./design { Contrast }
import ./effects { Effect, Group }
import ./experiment { Factor }
import ./forbidden { Combination }
import ./trial { Level, factor_letter }

pub fn effect_list(all: [Effect]) -> Text { all.map(effect => effect.label()).join(" ") }

// Names the groups in one paragraph, as in "A, B = -CD".
pub fn group_list(groups: [Group]) -> Text { groups.map(group => group.label()).join(", ") }

// Names every effect in the contrast, as in "A - BC + 0.5 DE".
pub fn formula(contrast: Contrast) -> Text {
  var text = ""
  for at, term in contrast.terms {
    if at > 0 {
      text.add(if term.weight < 0.0 { " - " } else { " + " })
    }

    size = weight_text(term.weight.abs())
    if size != "1" { text.add("{size} ") }
    text.add(term.effect.label())
  }

  text
}

// A small weight gets more places, so that it doesn't read as 0.
fn weight_text(weight: F64) -> Text {
  places = if weight < 0.01 { 7 } else { 2 }
  var text = weight.to_fixed(places)
  while text.ends_with("0") { _ = text.pop() }
  text.trim_suffix(".")
}

pub fn shows_as_zero(change: F64) -> Bool { change.abs().to_fixed(2) == "0.00" }

// Writes a change in gloss with its sign, which one that rounds to nothing doesn't have.
pub fn signed(change: F64) -> Text {
  size = change.abs().to_fixed(2)
  if shows_as_zero(change) { size } else if change < 0.0 { "-{size}" } else { "+{size}" }
}

pub fn effect_name(effect: Effect, factors: [Factor]) -> Text {
  match effect {
    :average | :shift(_) => effect.label()
    :main(factor) => factors[factor].name
    :pair(first, second) => "{factors[first].name} × {factors[second].name}"
  }
}

// Returns the factors' names, which all get their letters if any two look alike.
pub fn factor_names(factors: [Factor]) -> List<Text> {
  names = factors.map(factor => factor.name)
  if Set.of(names.map(name => visible_part(name))).size == names.size { return names }
  List.filled_by(names.size, at => "{factor_letter(at)} {names[at]}")
}

// Returns the level's words, with its sign after them if the other level's look the same.
pub fn level_name(factor: Factor, level: Level) -> Text {
  claim is_level_name(result, factor, level)

  words = factor.describe(level)
  if visible_part(factor.low) == visible_part(factor.high) {
    "{words} ({level.mark})"
  } else {
    words
  }
}

pub spec fn is_level_name(text: Str, factor: Factor, level: Level) -> Bool {
  words = if level == :low { factor.low } else { factor.high }
  text == words or text == "{words} ({level.mark})"
}

// Leaves out what a reader could miss: case, spaces, and characters that don't print.
fn visible_part(label: Str) -> List<Char> {
  unicode.name_key(label).char_list().filter(c => unicode.char_width(c) > 0 and not c.is_space())
}

pub fn combination(levels: Combination, factors: [Factor]) -> Text {
  var parts = List<Text>()
  for at, name in factor_names(factors) {
    if levels[at] is some(level) { parts.push("{name}: {level_name(factors[at], level)}") }
  }

  parts.join(" and ")
}

expect [1.0, 0.999999999, 0.5, 0.3333, 10.0, 0.0004].map(weight => weight_text(weight)).join(" ")
  == "1 1 0.5 0.33 10 0.0004"

expect [2.5, -2.5, -0.000001].map(change => signed(change)).join(" ") == "+2.50 -2.50 0.00"
