// The multipliers for Fibonacci hashing, which the hash tables and filters use.
//
// Multiplying by one of these spreads even close or evenly spaced keys over the product's top bits.
// Each is odd, so different keys never have the same product.

// 2^64 divided by the golden ratio.
pub const fibonacci_64: u64 = 0x9e37_79b9_7f4a_7c15

// A prime near 2^32 divided by the golden ratio.
pub const fibonacci_32: u32 = 0x9e37_79b1
