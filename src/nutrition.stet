// Works out a recipe's label from the labels of its parts (R6 and R7).
import ./food { Energy, Grams, Label, Mass, Values, Yield, max_parts }

// So many grams of a part that has this label.
pub data Portion { grams: Grams, label: Label }

pub type Nutrient = energy | fat | sugars | salt

// R6's T. An impossible part has no values, and the claims don't use T if there is one.
pub spec fn total(portions: [Portion], nutrient: Nutrient) -> Int {
  portions.sum(portion => match portion.label {
    :values(values) => portion.grams * amount(values, nutrient)
    :impossible => 0
  })
}

pub spec fn amount(values: Values, nutrient: Nutrient) -> Int {
  match nutrient {
    :energy => values.energy
    :fat => values.fat
    :sugars => values.sugars
    :salt => values.salt
  }
}

// The quotient, plus one if at least half is left over.
pub spec fn nearest(sum: Int, yield: Yield) -> Int {
  sum / yield + if 2 * (sum % yield) >= yield { 1 } else { 0 }
}

pub spec fn rounded(yield: Yield, portions: [Portion], nutrient: Nutrient) -> Int {
  nearest(total(portions, nutrient), yield)
}

pub spec fn is_possible(yield: Yield, portions: [Portion]) -> Bool {
  (every portion in portions { portion.label is not :impossible })
    and rounded(yield, portions, :energy) <= 3_700_000
    and rounded(yield, portions, :fat) <= 100_000
    and rounded(yield, portions, :sugars) <= 100_000
    and rounded(yield, portions, :salt) <= 100_000
}

pub spec fn is_label_of(label: Label, yield: Yield, portions: [Portion]) -> Bool {
  opaque

  match label {
    :values(values) => is_possible(yield, portions) and every nutrient: Nutrient {
      amount(values, nutrient) == rounded(yield, portions, nutrient)
    }
    :impossible => not is_possible(yield, portions)
  }
}

pub proof fn has_one_label(one: Label, other: Label, yield: Yield, portions: [Portion]) {
  require is_label_of(one, yield, portions), is_label_of(other, yield, portions)
  claim one == other
}

pub fn label(yield: Yield, portions: [Portion]) -> Label {
  require portions.size <= max_parts

  // P2.
  claim is_label_of(result, yield, portions)
  claim never panics

  var energy = 0, fat = 0, sugars = 0, salt = 0
  for at, portion in portions {
    invariant energy == total(portions[..at], :energy) and fat == total(portions[..at], :fat)
    invariant sugars == total(portions[..at], :sugars) and salt == total(portions[..at], :salt)

    :values(values) = portion.label else return :impossible
    energy += portion.grams * values.energy
    fat += portion.grams * values.fat
    sugars += portion.grams * values.sugars
    salt += portion.grams * values.salt
  }

  :values(Values {
    energy: Energy.of(divide_half_up(energy, yield)) else return :impossible,
    fat: Mass.of(divide_half_up(fat, yield)) else return :impossible,
    sugars: Mass.of(divide_half_up(sugars, yield)) else return :impossible,
    salt: Mass.of(divide_half_up(salt, yield)) else return :impossible,
  })
}

fn divide_half_up(sum: Int, yield: Yield) -> Int {
  claim if sum >= 0 { result >= 0 and result == nearest(sum, yield) }

  // A label is never off by more than half a unit, and never understates on a tie.
  claim if sum >= 0 { -yield < 2 * (result * yield - sum) <= yield }

  (2 * sum + yield) / (2 * yield)
}
