// A number is counted in words of 64 bits, whatever its format.
pub const word_bytes = 8

// A word's position in its number, counting from the lowest.
pub type Position = Int where 0 <= it <= 1 << 56
