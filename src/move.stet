// Takes a basket to another garden, which has other dates, another space or another growing plant.
import ./basket { Basket, basket_suits_its_garden, fewer_suit_too }
import ./garden { Garden }
import ./growing { Plant }
import ./variety { Variety }

// A basket in another garden, the varieties that couldn't come along, and the growing plants that
// are sown in another year there.
pub data Move { basket: Basket, dropped: List<Variety>, shifted: List<Plant> }

// Whether `dropped` names exactly what's missing from the earlier basket, and the rest is in order.
pub spec fn Move.is_made_from(self, earlier: Basket) -> Bool {
  @basket.chosen() == earlier.chosen().filter(variety => not @dropped.has(variety))
    and every lost in @dropped { earlier.chosen().has(lost) }
}

// Keeps whatever still suits. Where two no longer go together, the one that was chosen first stays.
pub fn Move.new(earlier: Basket, garden: Garden) -> Move {
  proved require garden.has_room_for([])
  claim result.basket.garden == garden
  claim result.basket.plantings.size + result.dropped.size == earlier.plantings.size
  claim result.basket.chosen() == garden.kept_from(earlier.chosen())
  claim result.is_made_from(earlier)
  claim result.shifted == earlier.garden.shifted_by(garden.season)

  // She loses nothing if it would all still grow, and nothing that could be put back.
  claim result.dropped.is_empty() == garden.suits(earlier.chosen())
  claim every lost in result.dropped { not garden.suits(result.basket.chosen() + [lost]) }

  var move = Move {
    basket: Basket.new(garden),
    dropped: [],
    shifted: earlier.garden.shifted_by(garden.season),
  }

  for at, each in earlier.plantings {
    spec done = earlier.chosen()[..at]

    // So far, the move is what the claims above ask for the choices that are done.
    invariant move.basket.chosen() == garden.kept_from(done)
    invariant move.basket.chosen() == done.filter(variety => not move.dropped.has(variety))
    invariant every lost in move.dropped { not garden.suits(move.basket.chosen() + [lost]) }

    spec kept = move.basket.chosen()
    spec dropped = move.dropped
    proof fewer_suit_too(garden, kept + [each.variety], earlier.chosen())
    prove every lost in dropped { not garden.suits(kept + [each.variety] + [lost]) } by {
      fewer_suit_too(garden, kept + [lost], kept + [each.variety] + [lost])
    }

    move.basket.add(each.variety) catch _ { move.dropped.push(each.variety) }
    prove done.filter(variety => not move.dropped.has(variety)) == kept by {
      filter_same(
        done,
        variety => not move.dropped.has(variety),
        variety => not dropped.has(variety),
      )
    }
  }

  proof basket_suits_its_garden(move.basket)
  move
}
