// The catalog's three columns.
import extra/term_ui as ui
import extra/tui { Style }
import ./basket { Refusal }
import ./browser { Browser }
import ./shelf { Entry, Heading }

const outer_list = "outer"
const inner_list = "inner"
pub const variety_list = "varieties"

// A mark and a word go with each color, for terminals and eyes that can't tell them apart.
pub data Look { mark: Str, note: Str, style: Style }

pub table look_of(refusal: Refusal?) -> Look {
  none                  => Look { mark: " ", note: "", style: Style {} }
  some(:already_chosen) => Look { mark: "✓", note: "chosen", style: Style { color: :green } }
  some(:clash)          => Look { mark: "✗", note: "clashes", style: Style { color: :red } }
  some(:no_room)        => Look { mark: "-", note: "no room", style: Style { dim: true } }
  some(:too_slow)       => Look { mark: "-", note: "can't ripen", style: Style { dim: true } }
}

pub fn show(edit browser: Browser) {
  if browser.shelf.entries.is_empty() {
    return ui.panel("Catalog: {browser.filter.title}", height: :fill, padding: (1, 0), () => {
      ui.text("Nothing in the catalog suits this garden. Press f to see more of it, and why.")
    })
  }

  ui.row(height: :fill, () => {
    outer_column(edit browser)
    inner_column(edit browser)
    variety_column(edit browser)
  })
}

fn outer_column(edit browser: Browser) {
  shelf = copy browser.shelf
  (section, _) = shelf.value.headings_over(browser.cursor)
  ui.panel(shelf.grouping.outer, width: column_width(shelf.grouping.outer), () => {
    chosen =
      ui.list(outer_list, shelf.sections.size, section, i => heading_row(shelf.sections[i].heading))
    if chosen != section { browser.move_to(shelf.sections[chosen].heading.start) }
    if ui.is_pressed(:right) or ui.is_pressed(:enter) { ui.focus(inner_list) }
  })
}

fn inner_column(edit browser: Browser) {
  shelf = copy browser.shelf
  (section, subheading) = shelf.value.headings_over(browser.cursor)
  headings = shelf.sections[section].subheadings
  ui.panel(shelf.grouping.inner, width: column_width(shelf.grouping.inner), () => {
    chosen = ui.list(inner_list, headings.size, subheading, i => heading_row(headings[i]))
    if chosen != subheading { browser.move_to(headings[chosen].start) }
    if ui.is_pressed(:left) { ui.focus(outer_list) }
    if ui.is_pressed(:right) or ui.is_pressed(:enter) { ui.focus(variety_list) }
  })
}

// Latin names need more room than everyday ones.
fn column_width(title: Str) -> ui.Length {
  if title == "Species" { :weighted(7) } else { :weighted(5) }
}

fn variety_column(edit browser: Browser) {
  shelf = copy browser.shelf
  (section, subheading) = shelf.value.headings_over(browser.cursor)
  heading = shelf.sections[section].subheadings[subheading]
  entries = shelf.entries[heading.start..heading.end]
  ui.panel("Variety: {browser.filter.title}", width: :weighted(9), () => {
    chosen = ui.list(
      variety_list,
      entries.size,
      browser.cursor - heading.start,
      i => entry_row(entries[i]),
    )
    browser.move_to(heading.start + chosen)
    if ui.is_pressed(:left) { ui.focus(inner_list) }
    if ui.is_pressed(:enter) or ui.is_pressed(:char(' ')) { browser.toggle_selected() }
  })
}

// The number is how many of its varieties can still be added.
fn heading_row(heading: Heading) {
  look = look_of(
    if heading.chosen > 0 { :already_chosen } else if heading.clashing > 0 { :clash } else { none }
  )
  marked_row(look, heading.name, "{heading.addable}")
}

fn entry_row(entry: Entry) {
  look = look_of(entry.refusal)
  marked_row(look, entry.variety.name, look.note)
}

fn marked_row(look: Look, name: Str, note: Str) {
  ui.row(gap: 1, style: look.style, () => {
    ui.label("{look.mark} {name}", width: :fill)
    ui.label(note)
  })
}
