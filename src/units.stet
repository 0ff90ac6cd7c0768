// The kiln's quantities. Each range is checked once, where a request or the disk is read.

pub const room_celsius = 20
pub const max_celsius = 1300

// The kiln is played a minute at a time, and a Temperature counts sixtieths of a degree. So a Rate
// in degrees an hour is also exactly how far a Temperature moves in one minute.
pub const degree = 60
pub const room = room_celsius * degree

pub type Temperature = Int where room <= it <= max_celsius * degree
pub type Rate = Int where 1 <= it <= 9_999
pub type Minutes = Int where it >= 0
