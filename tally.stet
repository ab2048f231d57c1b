// Sums and differences of workers. Nothing limits how many shifts a list has, so these are the only
// operations in the package that aren't proved to fit an Int.

pub inline fn plus(a: Int, b: Int) -> Int { a + b }

pub inline fn minus(a: Int, b: Int) -> Int { a - b }
