// What the package refuses, and why.
import ./commands { Demand }

// Why a call was refused. A call that's refused changes nothing.
pub type Refusal = not_a_number | empty_range

pub Refusal is Shown {
  fn text(self) -> Text {
    match self {
      :not_a_number => "a value is NaN"
      :empty_range => "a range's low end is above its high end"
    }
  }
}

// A NaN is neither below nor above anything, so it would slip through every range.
pub fn check_value<V: Ordered>(value: V) fails Refusal {
  if value != value { fail :not_a_number }
}

pub fn check_demand<V: Ordered + Copy + Owned>(demand: Demand<V>) fails Refusal {
  match demand {
    :value(value) => check_value(value)
    :range(low, high) => {
      check_value(low)
      check_value(high)
      if low > high { fail :empty_range }
    }
  }
}
