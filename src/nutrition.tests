const oil = Values { energy: 3_700_000, fat: 100_000, sugars: 0, salt: 1 }

fn of_oil(grams: Grams) -> Portion { Portion { grams, label: :values(oil) } }

test "a half rounds up, and less than a half rounds down" {
  expect label(2, [of_oil(1)])
    == :values(Values { energy: 1_850_000, fat: 50_000, sugars: 0, salt: 1 })
  expect label(3, [of_oil(1)])
    == :values(Values { energy: 1_233_333, fat: 33_333, sugars: 0, salt: 0 })
}

test "the cap applies after rounding" {
  expect label(1, [of_oil(2)]) == :impossible

  // These have 100,000.4 mg and 100,000.5 mg of fat.
  fat = Values { energy: 0, fat: 100_000, sugars: 0, salt: 0 }
  trace_of_fat = Label.values(Values { ..fat, fat: 1 })
  bulk = Portion { grams: 10, label: :values(fat) }
  expect label(10, [bulk, Portion { grams: 4, label: trace_of_fat }]) == :values(fat)
  expect label(10, [bulk, Portion { grams: 5, label: trace_of_fat }]) == :impossible
}

test "the least bit of an impossible part makes the recipe impossible" {
  expect label(1_000_000_000, [of_oil(1), Portion { grams: 1, label: :impossible }]) == :impossible
}

test "the largest recipe doesn't overflow" {
  portions = List.filled(200, of_oil(1_000_000))
  expect label(200_000_000, portions) == :values(oil)
  expect label(1, portions) == :impossible
}
