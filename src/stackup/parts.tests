// A slow model of the parts that a drawing allows, for other tests to compare with.
pub type Feature = Int where 0 <= it < 6
type Amount = Int where -100 <= it <= 100
pub data Sketch { from: Feature, to: Feature, length: Amount, over: u8, under: u8, is_half: Bool }

// A sketch's numbers count steps of a millimetre or of a picometre. This is a step in picometres.
pub fn step_size(is_fine: Bool) -> Int {
  if is_fine { 1 } else { 1_000_000_000 }
}

// The model makes parts, and knows nothing of chains. It puts the feature `start` at 0, and places
// what it can from there. A dimension is at its longest if its bit in `choice` is set. Positions
// are counted in half steps.
pub fn make_part(sketches: [Sketch], start: Feature, choice: Int) -> [Int?; 6] {
  var positions: [Int?; 6] = [none; 6]
  positions[start] = 0
  for _ in sketches {
    for index, sketch in sketches {
      is_long = ((choice >> index) & 1) == 1
      made = if is_long { sketch.length + sketch.over } else { sketch.length - sketch.under }
      length = if sketch.is_half { made } else { 2 * made }
      if positions[sketch.from] is some(at) { positions[sketch.to] = at + length }
      if positions[sketch.to] is some(at) { positions[sketch.from] = at - length }
    }
  }

  positions
}
