// The ranges of whole numbers that ticks and counts have throughout the program.

pub type Natural = Int where it >= 0
pub type Positive = Int where it >= 1
