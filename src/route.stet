// What the user asks for: which effects there are, how they're connected, and the blocks they want.

// The way that sound takes from the host's input to its output. Id is the user's own type for
// telling effects apart.
pub type Route<Id: Plain> =
  | dry  // Passes the sound on as it is.
  | effect(Id, Blocks)
  | series(List<Route<Id>>)  // Each part feeds the next.

// The blocks that an effect wants.
pub data Blocks { size: Int }

// Why a route was refused.
pub type Problem = bad_size(Int) | too_large

Problem is Shown {
  fn text(self) -> Text {
    match self {
      :bad_size(size) => "a block's size has to be at least 1, and not {size}"
      :too_large => "the route has to hold back more samples than any memory could"
    }
  }
}

pub fn Blocks.check(self) fails Problem {
  if @size < 1 { fail :bad_size(@size) }
}
