import ./samples { annual, basket_of, biennial }

const beet = biennial("Beet", "Chioggia")
const chard = biennial("Chard", "Lucullus")
const bantam = annual("Bantam")
const slow = Variety { ..annual("Slow"), days_to_seed: 200 }
const huge = Variety { ..annual("huge"), crop: "corn", min_plants: 500 }
const popcorn = annual("Tom Thumb", "Zea everta")

fn shelf_with_beet(filter: Filter, grouping: Grouping = :by_crop) -> Shelf {
  Shelf.new([slow, huge, popcorn, chard, bantam, beet], basket_of([beet], 150), filter, grouping)
}

fn names(filter: Filter) -> Text {
  shelf_with_beet(filter).entries.map(entry => entry.variety.name).join(", ")
}

test names {
  :ripening   => "Chioggia, Lucullus, Tom Thumb, Bantam, huge"
  :addable    => "Chioggia, Tom Thumb, Bantam"
  :everything => "Chioggia, Lucullus, Tom Thumb, Bantam, huge, Slow"
}

fn outline(grouping: Grouping) -> Text {
  shelf_with_beet(:ripening, grouping).sections
    .map(section => {
      "{section.heading.name}: {section.subheadings.map(heading => heading.name).join(", ")}"
    })
    .join("; ")
}

test outline {
  :by_crop    => "Beet: Beta vulgaris; Chard: Beta vulgaris; Corn: Zea everta, Zea mays"
  :by_species => "Beta vulgaris: Beet, Chard; Zea everta: Corn; Zea mays: Corn"
}

test "a heading counts what's under it" {
  expect shelf_with_beet(:ripening, :by_species).sections[0].heading
    == Heading { name: "Beta vulgaris", start: 0, end: 2, addable: 0, chosen: 1, clashing: 1 }
  expect shelf_with_beet(:ripening).sections[2].heading
    == Heading { name: "Corn", start: 2, end: 5, addable: 2, chosen: 0, clashing: 0 }
}

test "every entry is found, under its own headings" {
  shelf = shelf_with_beet(each(Filter.all), each(Grouping.all))
  for position, entry in shelf.entries {
    (section, subheading) = shelf.headings_over(position)
    heading = shelf.sections[section].subheadings[subheading]
    expect heading.start <= position < heading.end
    expect shelf.position_near(entry.variety) == position
  }
}

test "a variety that's hidden gives way to a neighbor" {
  expect shelf_with_beet(:addable).position_near(chard) == 1
  expect shelf_with_beet(:addable).position_near(slow) == 2
  expect Shelf.new([slow], basket_of([], 150), :ripening, :by_crop).position_near(slow) == 0
}
