// Makes a set from nodes, or from earlier sets.
type Recipe = of(List<u8>) | union(List<u8>) | difference((u8, u8))

test "sets agree with plain ones, and equal ones are stored once" (recipes: List<Recipe>) {
  // The nodes may crowd into a few leaves, or each have their own.
  spacing: Size = each(1, 5, 1_000_003)
  var sets = Sets(), made: List<Assumptions> = [Assumptions.empty()]
  var models: List<Set<Size>> = [Set()]
  for recipe in recipes {
    var model = Set<Size>()
    set = match recipe {
      :of(numbers) => {
        nodes = numbers.map(number => Size(spacing * number))
        model.extend(nodes)
        sets.of(nodes)
      }
      :union(parts) => {
        for part in parts { model.add_all(models[part % made.size]) }
        sets.union(parts.map(part => made[part % made.size]))
      }
      :difference((whole, part)) => {
        model = models[whole % made.size].difference(models[part % made.size])
        sets.difference(made[whole % made.size], made[part % made.size])
      }
    }

    expect sets.size_of(set) == model.size and sets.first_of(set) == model.keys().min()
    expect every n in 0..256 { sets.has(set, spacing * n) == model.has(spacing * n) }
    for at, other in made {
      expect sets.overlap(set, other) == model.has_any(models[at])
      expect (set == other) == (model == models[at])
    }

    made.push(set)
    models.push(model)
  }
}
