// Where a player can be.
import ./design { Design }

// A trial has the draft as it was when the trial began, since another tab may go on editing it.
pub type Place = numbered(Int) | shared(Design) | workshop | trial(Design)
