// How many lumps each rover starts with.

pub const full_load = 4

pub type Load = Int where 1 <= it <= full_load
pub data Handicap { pip: Load = full_load, mo: Load = full_load }
