// Where the gardener is in the catalog, and what she has chosen from it.
import ./basket { Basket }
import ./removal { Hindrance, Item, Removal }
import ./shelf { Entry, Filter, Grouping, Shelf }
import ./variety { Variety }

// The shelf is made again after each change to the basket, the filter or the grouping. `cursor` is
// a position on it, unless it's empty.
pub type Browser {
  catalog: Frozen<List<Variety>>,
  pub readonly basket: Basket,
  pub readonly filter: Filter = :ripening,
  pub readonly shelf: Frozen<Shelf>,
  pub readonly cursor: Size = 0,
  pub readonly basket_row: Size = 0,
  // The last one, until it's been undone.
  pub readonly removal: Removal? = none,
}

// What's on a row of the basket, by its index among the choices or among the growing plants.
pub type BasketRow = choice(Size) | plant(Size)

pub type Undo = nothing_removed | brought_back(Item) | hindered(Item, Hindrance)

pub fn Browser.new(take catalog: Frozen<List<Variety>>, take basket: Basket) -> Browser {
  claim result.basket == basket

  shelf = Frozen.of(Shelf.new(catalog.value, basket, :ripening, :by_crop))
  Browser { catalog, basket, shelf }
}

pub fn Browser.selected(self) -> Entry? { @shelf.entries.get(@cursor) }

pub fn Browser.move_to(edit self, position: Size) {
  require position < @shelf.entries.size
  claim @basket == old @basket

  @cursor = position
}

// Adds the selected variety, or puts it back if it's already chosen. One that's refused stays where
// it is, with its reason beside it.
pub fn Browser.toggle_selected(edit self) {
  spec before = (old @basket).chosen()
  claim @basket.garden == old @basket.garden
  claim match (old self).selected() {
    none => @basket == old @basket
    some(entry) => if before.find(entry.variety) is some(index) {
      @basket.chosen() == before.without(index)
    } else if @basket.garden.suits(before + [entry.variety]) {
      @basket.chosen() == before + [entry.variety]
    } else {
      @basket.chosen() == before
    }
  }

  // Only putting one back is a removal.
  claim if @basket.plantings.size < before.size {
    @removal is some(removal) and removal.separates(old @basket, @basket)
  } else {
    @removal == old @removal
  }

  entry = @selected() else return
  if @basket.position_of(entry.variety) is some(index) {
    @remove_choice(index)
  } else {
    @basket.add(entry.variety) catch _ { return }
    @basket_row = @basket.plantings.size - 1
    @reshelve(@shelf.grouping)
  }
}

pub fn Browser.row_count(self) -> Int { @basket.plantings.size + @basket.garden.growing.size }

// The basket's rows are the choices, and then the growing plants.
pub fn Browser.row_at(self, row: Size) -> BasketRow {
  require row < @row_count()
  claim match result {
    :choice(index) => index == row and index < @basket.plantings.size
    :plant(index) => @basket.plantings.size + index == row
  }

  choice_count = @basket.plantings.size
  if row < choice_count { :choice(row) } else { :plant(row - choice_count) }
}

// Returns none if the basket is empty.
pub fn Browser.selected_row(self) -> BasketRow? {
  if @basket_row < @row_count() { @row_at(@basket_row) } else { none }
}

pub fn Browser.move_in_basket(edit self, row: Size) {
  claim @basket == old @basket

  @basket_row = row
}

pub fn Browser.remove_basket_row(edit self) {
  require @basket_row < @row_count()
  claim if (old self).selected_row() is some(:plant(index)) {
    @basket.garden.growing == (old @basket).garden.growing.without(index)
      and @basket.chosen() == (old @basket).chosen()
  } else {
    @basket.garden == old @basket.garden
      and @basket.chosen() == (old @basket).chosen().without(old @basket_row)
  }

  claim @removal is some(removal) and removal.separates(old @basket, @basket)

  // So undoing can't give her more of a plant than she had before.
  claim if @removal is some(removal) and removal.item is :plant(plant) {
    removal.twins + 1 == (old @basket).garden.growing.count(other => other == plant)
  }

  match @row_at(@basket_row) {
    :choice(index) => @remove_choice(index)
    :plant(index) => @remove_plant(index)
  }
}

fn Browser.remove_choice(edit self, index: Size) {
  @removal = Removal { item: :choice(@basket.plantings[index].variety), place: index }
  @basket.remove(index)
  @close_gap()
}

fn Browser.remove_plant(edit self, index: Size) {
  plant = @basket.garden.growing[index]
  @basket.remove_plant(index)
  @removal = Removal { item: :plant(plant), place: index, twins: @basket.garden.count_of(plant) }
  @close_gap()
}

fn Browser.close_gap(edit self) {
  if @basket_row > 0 and @basket_row == @row_count() { @basket_row -= 1 }
  @reshelve(@shelf.grouping)
}

// Brings back the last thing that was removed, and selects its row. If it can't come back, it's
// still remembered, since another garden may suit it.
pub fn Browser.undo(edit self) -> Undo {
  claim (result is :nothing_removed) == (old @removal is none)
  claim if result is :brought_back(item) {
    @removal is none
      and old @removal is some(removal)
      and removal.item == item
      and removal.separates(@basket, old @basket)
  } else {
    @basket == old @basket and @removal == old @removal
  }

  // It comes back if any basket could hold it with the rest, as the one that it has just left did.
  claim every whole: Basket {
    if old @removal is some(removal) and removal.separates(whole, old @basket) {
      result is :brought_back(_)
        and @basket.garden == whole.garden
        and @basket.chosen() == whole.chosen()
    }
  }

  removal = @removal else return :nothing_removed
  @basket = removal.undone_in(@basket) catch hindrance { return :hindered(removal.item, hindrance) }
  @removal = none
  @basket_row = removal.place + if removal.item is :plant(_) { @basket.plantings.size } else { 0 }
  @reshelve(@shelf.grouping)
  :brought_back(removal.item)
}

pub fn Browser.replace_basket(edit self, take basket: Basket) {
  claim @basket == basket

  // Choices that are given up this way aren't a removal.
  claim @removal?.item == (old self).removal?.item and @removal?.twins == (old self).removal?.twins

  // A new plant is selected, so that its verdicts are in view.
  has_new_plant = basket.garden.growing.size > @basket.garden.growing.size
  if edit @removal is some(removal) { removal.follow_move(@basket, basket) }
  @basket = basket
  @basket_row = if has_new_plant { @row_count() - 1 } else { 0 }
  @reshelve(@shelf.grouping)
}

pub fn Browser.next_filter(edit self) {
  claim @basket == old @basket

  @filter = @filter.next()
  @reshelve(@shelf.grouping)
}

pub fn Browser.regroup(edit self) {
  claim @basket == old @basket

  @reshelve(@shelf.grouping.other())
}

fn Browser.reshelve(edit self, grouping: Grouping) {
  shelf = Shelf.new(@catalog.value, @basket, @filter, grouping)
  @cursor = if @selected() is some(entry) { shelf.position_near(entry.variety) } else { 0 }
  @shelf = Frozen.of(shelf)
}
