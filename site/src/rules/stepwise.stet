// A search that goes a shed at a time, so that the page can draw in between.

pub trait Stepwise {
  is_over(self) -> Bool
  try_next(edit self)
}
