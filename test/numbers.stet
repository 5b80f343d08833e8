// This is a module so that the scripts here can share it with the tests.

// The numbers from 0 up to `count`.
pub fn numbers(count: Int) -> List<Int> { List.filled_by(count, number => Int(number)) }
