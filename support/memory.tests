import sim

// What a value and all that it holds really take, as the compiler has laid them out.
pub fn measured_size<T: Copy + Owned>(value: T) -> Int {
  var kept: Box<T>? = none
  size = sim.bytes_allocated(() => { kept = Box.of(copy value) })
  expect kept is not none
  size
}
