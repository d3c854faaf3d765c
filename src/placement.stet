// A placement is the halves of a split that someone has chosen by hand for an article, whatever the
// conditions say. It's stored as a `Side`, but sent, shown and revised by its halves' names. This
// converts between the two.
import ./steps { Step }

// A side only has a meaning beside the split that names its halves.
pub type Side = first | second | both

// An article's choices, by the tag that's being split.
pub type Placements = Map<Text, Side>

pub data HalfNames { first: Text, second: Text }

// By the tag that's being split.
pub type Splits = Map<Text, HalfNames>

pub fn splits_in(steps: [Step]) -> Splits {
  var splits = Splits()
  for step in steps {
    :split(split) = step else continue
    splits[split.tag] = HalfNames { first: split.first.tag, second: split.second.tag }
  }

  splits
}

spec fn is_placed_in(half: Str, side: Side, halves: HalfNames) -> Bool {
  (half == halves.first and side is not :second) or (half == halves.second and side is not :first)
}

pub fn HalfNames.names_of(self, side: Side) -> List<Text> {
  claim every half: Text { result.has(half) == is_placed_in(half, side, self) }

  match side {
    :first => [@first]
    :second => [@second]
    :both => [@first, @second]
  }
}

// The side that has just these names, in any order, if there is one.
pub fn HalfNames.side_of(self, names: [Str]) -> Side? {
  claim if result is some(side) {
    every half: Text { names.has(half) == is_placed_in(half, side, self) }
  }

  if names.any(name => name != @first and name != @second) { return none }
  match (names.has(@first), names.has(@second)) {
    (true, false) => :first
    (false, true) => :second
    (true, true) => :both
    (false, false) => none
  }
}

pub spec fn has_same_halves(side: Side, halves: HalfNames, other: Side, others: HalfNames) -> Bool {
  every half: Text {
    is_placed_in(half, side, halves) == is_placed_in(half, other, others)
  }
}

// The side that has the names which `side` of `others` has, if there is one. A revision asks this
// of every placement, so it doesn't copy them as `names_of` would.
pub fn HalfNames.same_side(self, side: Side, others: HalfNames) -> Side? {
  claim if result is some(same) { has_same_halves(side, others, same, self) }

  match side {
    :first => @side_of([others.first])
    :second => @side_of([others.second])
    :both => @side_of([others.first, others.second])
  }
}

test "a side is found by its halves' names, in any order, and by no others" {
  halves = HalfNames { first: "a", second: "b" }
  for side in Side.all { expect halves.side_of(halves.names_of(side)) == side }
  expect halves.side_of(["b", "a"]) == :both and halves.side_of(["b", "b"]) == :second
  expect halves.side_of([]) is none and halves.side_of(["a", "c"]) is none
}
