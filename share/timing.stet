// Whether it's time to ask a resident a question. With `nothing_stands`, they've never been asked
// it, or every entry is struck out.
pub type Timing = nothing_stands | waiting | ask_again

pub fn Timing.is_due(self) -> Bool { self is not :waiting }
