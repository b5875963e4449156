import ./dimensions { Span }
import ./lengths
import ./parts { Feature }

// Builds a drawing of the features a to f. "ab" is a dimension from a to b, whose length is how far
// apart those letters are, so all chains between two features agree.
fn drawn(names: Str) -> Drawing {
  dimensions = names.words().map(name => {
    length = lengths.Millimetres(Int(name[1]) - Int(name[0]))
    Dimension {
      name,
      from: name[..1],
      to: name[1..2],
      span: Span { nominal: length, smallest: length, largest: length },
    }
  })

  Drawing.new("a b c d e f".words().map(name => Text(name)), dimensions)
}

fn conflict_in(names: Str) -> Text? {
  _ = drawn(names) catch :over_dimensioned(conflict) {
    rival = conflict.rival.map(link => link.dimension.name).join(" ")
    return "{conflict.dimension.name} against {rival}; {conflict.others.join(" ")}"
  }

  none
}

test "chains, branches and separate groups are accepted" {
  expect conflict_in(each("", "ab bc cd", "ab ac da", "ab cd ef", "ab cd bc")) is none
}

test "a feature that two chains locate is rejected, even though their lengths agree" {
  expect conflict_in("ab bc cd ad") == "ad against ab bc cd; "
  expect conflict_in("ab ab2") == "ab2 against ab; "
  expect conflict_in("ab ba") == "ba against ab; "
}

test "only the dimensions on the loop are named" {
  expect conflict_in("ab bc cd ce ef de") == "de against cd ce; "
  expect conflict_in("ab de ef fd") == "fd against ef de; "
}

test "later dimensions that close loops are named too" {
  expect conflict_in("ab bc ac de ed ca") == "ac against ab bc; ed ca"
}

type Ends = (Feature, Feature)
type Joins = List<Ends> where it.size <= 12

// The model paints each feature, and gives two groups one colour when a dimension joins them.
// Returns the positions of the dimensions whose ends had one colour already.
fn loop_closers(joins: [Ends]) -> List<Int> {
  var colours = [0, 1, 2, 3, 4, 5], closers = List<Int>()
  for index, (from, to) in joins {
    (kept, lost) = (colours[from], colours[to])
    if kept == lost { closers.push(index) }
    for edit colour in colours {
      if colour == lost { colour = kept }
    }
  }

  closers
}

fn expect_model_verdict(joins: [Ends]) {
  names = joins.map(((from, to)) => "{"abcdef"[from..=from]}{"abcdef"[to..=to]}")
  numbered = List.filled_by(names.size, index => "{names[index]}{index}")
  closers = loop_closers(joins)
  first = closers.first() else {
    expect drawn(numbered.join(" ")) succeeds
    return
  }

  expect drawn(numbered.join(" ")) fails :over_dimensioned(conflict)
    and conflict.dimension.name == numbered[first]
    and conflict.others == closers[1..].map(index => numbered[index])
    and conflict.rival.all(link => numbered[..first].has(link.dimension.name))
}

test "a rejection names just the dimensions that close loops, in order" (joins: Joins) {
  expect_model_verdict(joins.filter(((from, to)) => from != to))
}

test "five dimensions among four features are judged as the model does, in every order" {
  pairs: List<Ends> = [(0, 1), (2, 0), (0, 3), (2, 1), (1, 3), (3, 2)]
  for code in 0..pairs.size.pow(5) {
    expect_model_verdict(List.filled_by(5, at => pairs[code / pairs.size.pow(at) % pairs.size]))
  }
}

test "names have to be unique and declared" {
  expect Drawing.new(["a", "b", "a"], []) fails :repeated_feature("a")
  expect drawn("ab cd ab") fails :repeated_dimension("ab")
  expect drawn("az") fails :undeclared_feature("az", "z")
  expect drawn("za") fails :undeclared_feature("za", "z")
  expect drawn("aa") fails :same_ends("aa")
}

fn message_for(names: Str) -> Text? {
  _ = drawn(names) catch rejection { return "{rejection}" }
  none
}

test "a rejection's message names what's wrong" {
  expect message_for("ab bc ac")
    == "over-dimensioned: 'c' is located from 'a' both by 'ac' and by 'ab' + 'bc'"
  expect message_for("ab ba de ed ab2")
    == "over-dimensioned: 'a' is located from 'b' both by 'ba' and by 'ab'; "
      + "other dimensions that close a loop: 'ed', 'ab2'"
  expect message_for("ab ab") == "two dimensions are named 'ab'"
  expect message_for("aa") == "the dimension 'aa' goes from a feature to itself"
  expect message_for("az") == "the dimension 'az' ends at 'z', which isn't a declared feature"
}

test "requirements are kept in order, and may share a dimension's name or have equal limits" {
  wanted = [
    Requirement { name: "ab", from: "b", to: "a", min: -1, max: -1 },
    Requirement { name: "apart", from: "a", to: "f", min: 0 },
    Requirement { name: "again", from: "a", to: "b", max: 2 },
  ]
  var drawing = drawn("ab")
  for requirement in wanted { drawing.add_requirement(requirement) }
  expect drawing.requirements == wanted
  expect drawing.forest.locations == drawn("ab").forest.locations
}

test "a bad requirement is refused by name, and leaves the drawing as it was" {
  good = Requirement { name: "r", from: "a", to: "b", min: 1 }
  (bad, message) = each(
    (Requirement { ..good, name: "first" }, "two requirements are named 'first'"),
    (Requirement { ..good, from: "y" }, "'r' ends at 'y', which isn't a declared feature"),
    (Requirement { ..good, to: "z" }, "'r' ends at 'z', which isn't a declared feature"),
    (Requirement { ..good, to: "a" }, "'r' goes from a feature to itself"),
    (Requirement { ..good, min: none }, "'r' needs a min, a max or both"),
    (Requirement { ..good, max: 0.999999999 }, "'r' has a min above its max"),
  )
  var drawing = drawn("ab")
  drawing.add_requirement(Requirement { ..good, name: "first" })
  expect drawing.add_requirement(bad) fails BadRequirement(why) and "{why}".ends_with(message)
  drawing.add_requirement(good)
  expect drawing.requirements.map(kept => kept.name) == ["first", "r"]
}
