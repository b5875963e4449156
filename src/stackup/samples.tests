// The drawings that the tests of `check` and `solve` share: one that's written out, and generated
// ones, with a slow model of their requirements.
import ./drawings { Drawing }
import ./lengths { Millimetres }
import ./parts { Sketch, make_part }
import ./sheets { Sheet }

// The gap from tip to rim is 0.2 to 0.8. It follows pin backward, and depth forward.
pub const pocket = """
  units mm
  features floor rim tip loose far
  dimension depth floor -> rim 10.5 +0.2 0
  dimension pin   floor -> tip 10 +0.3 -0.1
  dimension reach floor -> far 9e9 ±0

  """

// Generated drawings are small, so that ties and exact fits are common. Feature n is dimensioned
// from an earlier one, unless the branches run out first.
pub type Corner = Int where 0 <= it < 5
type Small = Int where -3 <= it <= 3

pub data Branch {
  parent: Corner,
  is_backward: Bool,
  length: Small,
  is_over: Bool,
  is_under: Bool,
  is_half: Bool,
}

pub type Branches = List<Branch> where 1 <= it.size <= 4

// A requirement. With a `width`, `limit` is its min, and its max is that much more.
pub data Wish { from: Corner, to: Corner, limit: Small, is_min: Bool, width: Corner? }
pub type Wishes = List<Wish> where it.size <= 5
pub data Limit { requirement: Text, from: Corner, to: Corner, value: Int, is_min: Bool }

pub fn sketch(branches: [Branch]) -> List<Sketch> {
  List.filled_by(branches.size, at => {
    branch = branches[at]
    (near, far) = (branch.parent % (at + 1), at + 1)
    Sketch {
      from: if branch.is_backward { far } else { near },
      to: if branch.is_backward { near } else { far },
      length: branch.length,
      over: if branch.is_over { 2 } else { 0 },
      under: if branch.is_under { 1 } else { 0 },
      is_half: branch.is_half,
    }
  })
}

fn written(steps: Int, step: Int) -> Text { "{Millimetres.units(steps * step)}" }

// Returns the drawing, and its requirements' limits for the model.
pub fn draw(sketches: [Sketch], wishes: [Wish], step: Int) -> (Drawing, List<Limit>) {
  var text = "units mm\nfeatures 0 1 2 3 4", limits = List<Limit>()
  for at, it in sketches {
    text.add("\ndimension d{at} {it.from} -> {it.to} {if it.is_half { "half" } else { "" }}")
    text.add(" {written(it.length, step)} +{written(it.over, step)} -{written(it.under, step)}")
  }

  for at, wish in wishes.filter(wish => wish.from != wish.to) {
    is_min = wish.is_min or wish.width is not none
    first = Limit { requirement: "r{at}", from: wish.from, to: wish.to, value: wish.limit, is_min }
    text.add("\nrequire r{at} {wish.from} -> {wish.to} {if is_min { "min" } else { "max" }}")
    text.add(" {written(wish.limit, step)}")
    limits.push(first)
    if wish.width is some(width) {
      text.add(" max {written(wish.limit + width, step)}")
      limits.push(Limit { ..first, value: wish.limit + width, is_min: false })
    }
  }

  (Sheet.read(text).drawing, limits)
}

// Returns how many half steps inside the limit the worst part is, or none if parts don't fix that
// gap.
pub fn worst_margin(sketches: [Sketch], limit: Limit) -> Int? {
  var margins = List<Int>()
  for choice in 0..1 << sketches.size {
    measured = try make_part(sketches, limit.from, choice)[limit.to]
    margins.push(if limit.is_min { measured - 2 * limit.value } else { 2 * limit.value - measured })
  }

  margins.min()
}
