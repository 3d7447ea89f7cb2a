// The one type of failure that the package reports.

pub type Problem = | ragged_rows

pub Problem is Shown {
  fn text(self) -> Text {
    match self {
      :ragged_rows => "the rows of the matrix aren't all the same length"
    }
  }
}
