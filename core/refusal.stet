// Why a call was refused. A call that's refused changes nothing.
pub type Refusal = not_a_number

pub Refusal is Shown {
  fn text(self) -> Text {
    match self {
      :not_a_number => "a value is NaN"
    }
  }
}

// A NaN is neither below nor above anything, so it would slip through every range.
pub fn check_value<V: Ordered>(value: V) fails Refusal {
  if value != value { fail :not_a_number }
}
