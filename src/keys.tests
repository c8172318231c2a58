// What the tests type.

pub const up = "\x1b[A"
pub const down = "\x1b[B"
pub const right = "\x1b[C"
pub const left = "\x1b[D"
pub const escape = "\x1b"
pub const clear_line = "\x15"

// These work from any page. Those that forbid need the first factor to be selected.
pub const forbid_hot = "6n \r"
pub const forbid_cool = "6n  \r"
pub const forbid_thick = "6n{down} \r"
pub const forbid_hot_and_thick = "6n {down} \r"
pub const forbid_hot_and_thin = "6n {down}  \r"
pub const add_flux = "5nflux\r"
pub const add_follow_up = "3\ra"
pub const add_recipe = "2ga"

pub fn enter_glosses(glosses: [Int]) -> Text { glosses.map(gloss => "\r{gloss}\r").join("") }

// From the first tile, this enters the glosses of `samples.fired_with_heat_effect`.
pub const enter_heat_glosses = enter_glosses([50, 60]).repeat(8)

// What a question has to ignore: keys that mean something on a page or could be taken for a yes,
// and the mouse.
pub table Stray | keys: Str {
  enter         | "\r"
  another_gloss | "56\r"
  space         | " "
  capital       | "Y"
  tab           | "\t"
  next_row      | down
  next_cell     | right
  delete        | "d"
  undo          | "u"
  first_page    | "1"
  second_page   | "2"
  click         | "\x1b[<0;8;6M\x1b[<0;8;6m"
  wheel         | "\x1b[<65;8;6M"
}
