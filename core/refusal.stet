// What the package refuses, and why.
import ./commands { Demand }
import ./hold { Hold }

// Why a call was refused. A call that's refused changes nothing.
pub type Refusal =
  | not_a_number
  | empty_range
  | negative_time
  | name_taken(Text)
  | unknown_name(Text)
  | already_in_use
  | unreadable_save

pub Refusal is Shown {
  fn text(self) -> Text {
    match self {
      :not_a_number => "a value is NaN"
      :empty_range => "a range's low end is above its high end"
      :negative_time => "a minimum on or off time is negative"
      :name_taken(name) => "the name {name} is already taken"
      :unknown_name(name) => "nothing is named {name}"
      :already_in_use => "the board is already in use"
      :unreadable_save => "the text isn't a whole save that this board can read"
    }
  }
}

// A NaN is neither below nor above anything, so it would slip through every range.
pub fn check_value<V: Ordered>(value: V) fails Refusal {
  if value != value { fail :not_a_number }
}

pub fn check_demand<V: Ordered + Copy + Owned>(demand: Demand<V>) fails Refusal {
  match demand {
    :value(value) => check_value(value)
    :range(low, high) => {
      check_value(low)
      check_value(high)
      if low > high { fail :empty_range }
    }
  }
}

pub fn check_hold<V: Ordered + Copy + Owned>(hold: Hold<V>) fails Refusal {
  check_value(hold.off)
  if hold.min_on < 0s or hold.min_off < 0s { fail :negative_time }
}
