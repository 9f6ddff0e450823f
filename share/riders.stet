// The riders in a race.

pub const fewest_riders = 2
pub const most_riders = 6

// A rider's place in the riding order.
pub type Seat = Int where 0 <= it < most_riders
