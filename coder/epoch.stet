// What a log holds. rangelog.stet gives these types to the package's users.

// One satellite's ranges on its two frequencies, both in the same unit, such as millimetres.
pub data Observation { satellite: u16, first: Int? = none, second: Int? = none }

// The range on the first frequency, or on the second if that's the only one.
pub inline fn Observation.range(self) -> Int? { @first else @second }

// All that was measured at one time, in rising order of satellite.
pub data Epoch { time: Int, observations: List<Observation> }

// The usual time from one epoch to the next, in the unit of their times.
pub type Interval = Int where it >= 1

// How many epochs a section has, unless the next one is asked for sooner.
pub type SectionLength = Int where it >= 1
