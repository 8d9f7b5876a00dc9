// How long a search may go on. It's counted in steps and not in seconds, so that a web gets the
// same answers at every load and on every device. A step is a look at one hop.

pub data Limits {
  // For a survey and a quick search of every link, whose work grows with a web's size.
  quick: Int = 50_000_000,
  // For a full search of the links that are still in doubt, which grows with how tangled it is.
  full: Int = 30_000_000,
  // For the search for the set-aside links that one note didn't follow.
  not_followed: Int = 30_000_000,
}

// Coming to a meaning takes about as long as this many steps.
const steps_to_arrive = 5

pub type OutOfSteps {}

pub type Budget { limit: Int, spent: Int = 0 }

pub fn Budget.new(limit: Int) -> Budget { Budget { limit } }

// Pays for coming to a meaning, and looking at the hops that leave it.
pub fn Budget.spend(edit self, hops: Size) {
  if @spent >= @limit { fail OutOfSteps {} }
  @spent += steps_to_arrive + hops
}

pub fn Budget.is_in_first_third(self) -> Bool { @spent < @limit / 3 }
