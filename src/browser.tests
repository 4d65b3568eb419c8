import random
import ./calendar { short_date }
import ./garden { Garden }
import ./growing { Owner, Plant }
import ./move { Move }
import ./samples { annual, plant, season_of }
import ./variety { Area, Pollination }

// The model, which is written from the rules for undoing in README.md and NOTES.md. The last thing
// that was removed never leaves its list, but is hidden there.
data Row { item: Item, is_hidden: Bool = false }

data Model { rows: List<Row> = [], entered_since_removal: List<Item> = [] }

// In the order of the basket's rows.
fn Model.shown(self) -> List<Item> {
  items = @rows.filter(row => not row.is_hidden).map(row => row.item)
  items.filter(item => item is :choice(_)) + items.filter(item => item is :plant(_))
}

// Hides the choice or the plant that has this many of its kind shown ahead of it.
fn Model.hide(edit self, is_choice: Bool, place: Size) {
  @rows.retain(row => not row.is_hidden)
  @entered_since_removal.clear()
  of_its_kind =
    List.filled_by(@rows.size, i => i).filter(i => (@rows[i].item is :choice(_)) == is_choice)
  @rows[of_its_kind[place]].is_hidden = true
}

// What she'd have if she entered these plants in the bare garden, and then made these choices.
fn basket_from(items: [Item], bare: Garden) -> Basket? {
  growing = items.filter_map(item => if item is :plant(each) { some(each) } else { none })
  garden = Garden { ..bare, growing }
  if garden.space_taken() > garden.space { return none }
  var basket = Basket.new(garden)
  for item in items {
    if item is :choice(variety) {
      basket.add(variety) catch _ { return none }
    }
  }

  basket
}

fn random_variety(edit rng: random.Rng, name: Str) -> Variety {
  Variety {
    ..annual(name, ["Zea mays", "Zea mays", "Beta vulgaris"][rng.below(3)]),
    pollination: Pollination.all[rng.below(3)],
    sow_from: rng.below(3) * 5,
    flowering_days: 5 + rng.below(3) * 10,
    days_to_seed: 90 + rng.below(3) * 10,
  }
}

// It's often just like one that she has, or has removed.
fn random_plant(edit rng: random.Rng, variety: Variety, model: Model) -> Plant {
  if rng.below(3) > 0
      and rng.choice(model.rows.filter(row => row.item is :plant(_)))?.item is some(:plant(known)) {
    return known
  }

  plant(variety, short_date(rng.below(90)), Owner.all[rng.below(2)])
}

fn random_garden(edit rng: random.Rng, growing: [Plant]) -> Garden {
  Garden { season: season_of(100 + rng.below(90)), space: Area(30 + 10 * rng.below(5)), growing }
}

// Gives up whatever the garden costs. Returns false if her plants alone wouldn't fit.
fn move_both(edit browser: Browser, edit model: Model, garden: Garden) -> Bool {
  if garden.space_taken() > garden.space { return false }
  move = Move.new(browser.basket, garden)
  model.rows.retain(
    row => row.is_hidden or not (row.item is :choice(each) and move.dropped.has(each))
  )
  browser.replace_basket(move.basket)
  true
}

fn undo_both(edit browser: Browser, edit model: Model) {
  hidden = model.rows.first_where(row => row.is_hidden)?.item
  undo = browser.undo()
  item = hidden else {
    expect undo is :nothing_removed
    return
  }

  restored = Model { rows: model.rows.map(row => Row { item: row.item }) }
  is_entered_again = model.entered_since_removal.has(item)
  if is_entered_again or basket_from(restored.shown(), browser.basket.garden) is none {
    expect undo is :hindered(named, _) and named == item
    return
  }

  model = restored
  expect undo == :brought_back(item) and model.shown()[browser.basket_row] == item
}

test "whatever she does before u, what comes back is as if it had never left" (seed: u64) {
  set_time_limit(120s)
  var rng = random.new(seed), model = Model {}
  varieties = List.filled_by(7, n => random_variety(edit rng, "{n}"))
  var browser = Browser.new(Frozen.of(varieties), Basket.new(random_garden(edit rng, [])))
  browser.next_filter()
  browser.next_filter()

  for _ in 0..40 {
    before = browser.basket
    browser.move_to(rng.below(varieties.size))
    variety = browser.shelf.entries[browser.cursor].variety
    match rng.below(13) {
      0..=3 => {
        browser.toggle_selected()
        if before.position_of(variety) is some(place) {
          model.hide(true, place)
        } else if before.refusal(variety) is none {
          model.rows.push(Row { item: :choice(variety) })
        }
      }
      4 | 5 if browser.row_count() > 0 => {
        row = rng.below(browser.row_count())
        browser.move_in_basket(row)
        browser.remove_basket_row()
        is_choice = row < before.plantings.size
        model.hide(is_choice, if is_choice { row } else { row - before.plantings.size })

        var straight_away = copy browser
        expect straight_away.undo() is :brought_back(_) and straight_away.basket == before
      }
      6 | 7 => {
        newcomer = random_plant(edit rng, variety, model)
        if move_both(edit browser, edit model, before.garden.with_plant(newcomer)) {
          model.rows.push(Row { item: :plant(newcomer) })
          model.entered_since_removal.push(:plant(newcomer))
        }
      }
      8 | 9 =>
        _ = move_both(edit browser, edit model, random_garden(edit rng, before.garden.growing))
      else => undo_both(edit browser, edit model)
    }

    expect basket_from(model.shown(), browser.basket.garden) == browser.basket
    expect browser.shelf.entries.all(
      entry => entry.refusal == browser.basket.refusal(entry.variety)
    )
  }
}
