// What stays true of a pool, and of the baskets that are made from it.

part of bundling

spec fn are_dearest_first(candidates: [Size], units: [Unit]) -> Bool {
  candidates.all_distinct(at => at)
    and candidates.sorted((a, b) => price_at(units, a) > price_at(units, b))
    and candidates.all(at => price_at(units, at) >= 0)
    and candidates.sum(at => price_at(units, at)) <= Int.max_value()
}

pub spec fn Pool.has_basket(self, basket: Basket) -> Bool {
  basket.is_one_of(@bundle)
    and @has_seats(basket.seats)
    and basket.worth <= cost(basket.seats)
    and basket.seats.all_distinct(seat => seat.unit)
}
