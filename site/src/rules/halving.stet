// The search that the rules share.

// Halves its way to the number at which `holds` turns true, given that it's false at `below`
// and true at `top`.
pub fn threshold(below: Int, top: Int, holds: fn(Int) -> Bool) -> Int {
  require below < top
  claim below < result <= top
  claim result == top or holds(result)
  claim result == below + 1 or not holds(result - 1)

  var low = below, high = top
  while high - low > 1 {
    invariant below <= low < high <= top

    middle = low + (high - low) / 2
    if holds(middle) { high = middle } else { low = middle }
  }

  high
}
