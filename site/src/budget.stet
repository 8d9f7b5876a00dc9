// How long a search may go on. It's counted in steps and not in seconds, so that a web gets the
// same answers at every load and on every device. A step is a look at one hop.

// The quick search's work grows with a web's size, and the full search's with how tangled it is.
pub data Limits { quick: Int = 50_000_000, full: Int = 30_000_000 }

// Coming to a meaning takes about as long as this many steps.
const steps_to_arrive = 5

pub type OutOfSteps {}

pub type Budget { limit: Int, spent: Int = 0 }

pub fn Budget.new(limit: Int) -> Budget { Budget { limit } }

// Pays for coming to a meaning, and looking at the hops that leave it.
pub fn Budget.spend(edit self, hops: Size) {
  if @spent >= @limit { fail OutOfSteps {} }
  @spent += steps_to_arrive + hops
}

pub fn Budget.is_in_first_third(self) -> Bool { @spent < @limit / 3 }
