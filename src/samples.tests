// Generated queries and articles over a few tags, so that they often overlap.
import ./plan { Fate, Half, Plan }
import ./query { Join, Query }
import ./syntax

pub type Letter = a | b | c | d | e

pub type Shape = leaf(Letter) | negated(Shape) | group(Join, List<Shape>)

pub fn Shape.query(self) -> Query {
  match self {
    :leaf(letter) => :term(letter.name)
    :negated(inner) => :negated(inner.query())
    :group(join, parts) => :group(join, parts.map(part => part.query()))
  }
}

pub fn tags_of(letters: [Letter]) -> Set<Text> { Set.of(letters.map<Text>(letter => letter.name)) }

// All 32 sets of the letters.
pub fn every_tag_set() -> List<Set<Text>> {
  List.filled_by(32, bits => tags_of(Letter.all.filter(letter => ((bits >> Int(letter)) & 1) == 1)))
}

// Tags that are separated by spaces.
pub fn tag_set(tags: Str) -> Set<Text> { Set.of(tags.words().map<Text>(tag => tag)) }

pub fn split(first: Str, first_condition: Str, second: Str, second_condition: Str) -> Fate {
  :split(
    Half { tag: first, condition: syntax.parse(first_condition) },
    Half { tag: second, condition: syntax.parse(second_condition) },
  )
}

pub fn plan_of(fates: [(Text, Fate)]) -> Plan { Plan(Map.of_pairs(fates)) }

// The deepest query that's accepted. It names t0 to t31, and splitting t31 makes it deeper still.
pub fn deepest_query() -> Text {
  levels = List.filled_by(30, i => "t{i} {if i % 2 == 0 { "and" } else { "or" }} (")
  levels.join("") + "t30 and t31" + ")".repeat(30)
}
