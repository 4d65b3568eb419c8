// The catalog as it's browsed: narrowed for one basket, sorted, and divided under two levels of
// headings.
import unicode
import ./basket { Basket, Refusal }
import ./variety { Variety }

pub table Filter | title: Str {
  ripening       | "can ripen"
  addable        | "can add"
  everything     | "whole file"
}

pub fn Filter.next(self) -> Filter { Filter.all[(Int(self) + 1) % Filter.all.size] }

// What's already chosen is always shown, so that it can be put back.
table is_shown(filter: Filter, refusal: Refusal?) -> Bool {
  :everything | _                              => true
  _           | some(:too_slow)                => false
  :addable    | some(:clash) or some(:no_room) => false
  _           | _                              => true
}

pub table Grouping | outer: Str | inner: Str {
  by_crop          | "Crop"     | "Species"
  by_species       | "Species"  | "Crop"
}

pub fn Grouping.other(self) -> Grouping {
  if self is :by_crop { :by_species } else { :by_crop }
}

// Where a variety is filed. Case doesn't count, so "corn" and "Corn" are one crop.
type Place = (Text, Text, Text)

fn Grouping.names(self, variety: Variety) -> (Text, Text) {
  match self {
    :by_crop => (variety.crop, variety.species.name)
    :by_species => (variety.species.name, variety.crop)
  }
}

fn Grouping.place(self, variety: Variety) -> Place {
  (outer, inner) = @names(variety)
  (unicode.name_key(outer), unicode.name_key(inner), unicode.name_key(variety.name))
}

pub data Entry { variety: Variety, refusal: Refusal?, place: Place }

// It covers the entries from `start` up to `end`.
pub data Heading { name: Text, start: Size, end: Size, addable: Size, chosen: Size, clashing: Size }

pub data Section { heading: Heading, subheadings: List<Heading> }

pub data Shelf { grouping: Grouping, entries: List<Entry>, sections: List<Section> }

pub fn Shelf.new(catalog: [Variety], basket: Basket, filter: Filter, grouping: Grouping) -> Shelf {
  // Each entry is marked as the basket would answer, and nothing that she can add is hidden.
  claim every entry in result.entries {
    catalog.has(entry.variety) and entry.refusal == basket.refusal(entry.variety)
  }

  claim every variety in catalog {
    if basket.refusal(variety) is none { result.entries.any(entry => entry.variety == variety) }
  }

  // Nor is a choice, and a clash is there to be seen unless she asks for only what she can add.
  claim every variety in catalog {
    result.entries.any(entry => entry.variety == variety) or match basket.refusal(variety) {
      none | some(:already_chosen) => false
      some(:clash) | some(:no_room) => filter is :addable
      some(:too_slow) => filter is not :everything
    }
  }

  // What can't ripen is shown only with the whole file.
  claim filter is :everything or every entry in result.entries { entry.refusal != :too_slow }

  var entries = List<Entry>()
  for at, variety in catalog {
    invariant every each in catalog[..at] {
      if is_shown(filter, basket.refusal(each)) { entries.any(entry => entry.variety == each) }
    }

    refusal = basket.refusal(variety)
    if is_shown(filter, refusal) {
      entries.push(Entry { variety, refusal, place: grouping.place(variety) })
    }
  }

  entries.sort_with((a, b) => a.place < b.place)
  sections = sections_of(entries, grouping)
  Shelf { grouping, entries, sections }
}

fn sections_of(entries: [Entry], grouping: Grouping) -> List<Section> {
  var sections = List<Section>(), start = 0
  for outer_run in entries.chunks_by(entry => entry.place.0) {
    var section = Section {
      heading: heading_of(grouping.names(outer_run[0].variety).0, outer_run, start),
      subheadings: [],
    }

    for run in outer_run.chunks_by(entry => entry.place.1) {
      section.subheadings.push(heading_of(grouping.names(run[0].variety).1, run, start))
      start += run.size
    }

    sections.push(section)
  }

  sections
}

fn heading_of(name: Str, entries: [Entry], start: Size) -> Heading {
  Heading {
    name,
    start,
    end: start + entries.size,
    addable: entries.count(entry => entry.refusal is none),
    chosen: entries.count(entry => entry.refusal == :already_chosen),
    clashing: entries.count(entry => entry.refusal == :clash),
  }
}

// Returns this variety's position, or the nearest one if it isn't shown. That's 0 on an empty
// shelf.
pub fn Shelf.position_near(self, variety: Variety) -> Size {
  place = @grouping.place(variety)
  min(@entries.partition_point(entry => entry.place < place), max(@entries.size - 1, 0))
}

// Returns the indexes of the section and the subheading that an entry is under.
pub fn Shelf.headings_over(self, position: Size) -> (Size, Size) {
  require position < @entries.size

  section = @sections.partition_point(each => each.heading.end <= position)
  (section, @sections[section].subheadings.partition_point(heading => heading.end <= position))
}
