// The one type of failure that the package reports.

pub type Problem =
  | ragged_rows
  // The answer, or a value on the way to it, is too large to hold.
  | overflow

pub Problem is Shown {
  fn text(self) -> Text {
    match self {
      :ragged_rows => "the rows of the matrix aren't all the same length"
      :overflow => "the answer, or a value on the way to it, is too large to hold"
    }
  }
}
