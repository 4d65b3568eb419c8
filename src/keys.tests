// What a terminal sends for each key, and the keys that fill in the garden's form.

pub const up = "\x1b[A"
pub const down = "\x1b[B"
pub const right = "\x1b[C"
pub const left = "\x1b[D"
pub const home = "\x1b[H"
pub const end = "\x1b[F"
pub const page_down = "\x1b[6~"
pub const delete = "\x1b[3~"
pub const backspace = "\x7f"
pub const escape = "\x1b"
pub const ctrl_c = "\x03"

// Ctrl-U, which empties the answer that's being typed.
pub const clear = "\x15"

// A press and a release of the left button. The screen's top left cell is column 0 of row 0.
pub fn click(column: Size, row: Size) -> Text {
  place = "{column + 1};{row + 1}"
  "\x1b[<0;{place}M\x1b[<0;{place}m"
}

pub fn wheel_down(column: Size, row: Size) -> Text { "\x1b[<65;{column + 1};{row + 1}M" }

// The answers to whose a growing plant is.
pub const mine = "m"
pub const next_door = "n"

// From the catalog's first column, goes across to the selected crop's first variety and chooses it.
pub const choose_first = "\r\r\r"

// Fills in the empty form, and submits it.
pub fn first_garden(last_frost: Str, first_frost: Str, space: Str, start: Str = "") -> Text {
  "{last_frost}\r{first_frost}\r{space}\r{start}\r"
}

// Opens the form from the catalog, types over the answers that are given, and submits it.
pub fn garden_change(
  last_frost: Str? = none,
  first_frost: Str? = none,
  space: Str? = none,
  start: Str? = none,
) -> Text {
  var keys = "g"
  for answer in [last_frost, first_frost, space, start] {
    if answer is some(typed) { keys.add(clear + typed) }
    keys.add("\r")
  }

  keys
}
