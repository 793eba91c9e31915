// Adds a place beside an earlier one.
type Addition = cut(u8) | just_before(u8)

test "places are ordered as if each were inserted into a list" (additions: List<Addition>) {
  var places = Places(), order: List<Place> = [Place.end()]
  for addition in additions {
    match addition {
      :cut(number) => {
        stretch = order[number % order.size].stretch
        first = order.find_where(place => place.stretch == stretch) else panic("it has that place")
        order.insert(first, places.cut(stretch))
      }
      :just_before(number) => {
        at = number % order.size
        order.insert(at, places.just_before(order[at]))
      }
    }
  }

  for i, one in order {
    for j, other in order { expect places.is_before(one, other) == (i < j) }
  }
}
