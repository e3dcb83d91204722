// What the roof makes and the house uses.

pub type Watts = Int where 0 <= it <= 1_000_000

// The minutes that each reading lasts.
pub type Interval = Int where 1 <= it <= 60

// The average power over one interval. The house's demand leaves out the water heater.
pub data Reading { solar: Watts, house: Watts }

// The solar power that the house isn't using.
pub fn Reading.surplus(self) -> Watts { max(@solar - @house, 0) }
