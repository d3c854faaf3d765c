// What a reader is told about a commit that changed one of their searches.
import bitset { BitSet }
import ./cause { Cause }

// What one commit's notices share, and which lasts as long as any of them. Listing these in each
// notice could take 100 million ids. `articles` has the id of each article that any search gained
// or lost, by its position in the trial.
pub data Bulletin { at: Moment, causes: List<Cause>, articles: Map<Int, Text> }

// Whether the article with this id is at one of these positions.
pub spec fn lists(bulletin: Bulletin, positions: BitSet, id: Str) -> Bool {
  any at: Int { positions.has(at) and bulletin.articles.get(at) == some(id) }
}

// The ids of the articles at these positions. They're in order, as a trial's are.
pub fn Bulletin.ids_at(self, positions: BitSet) -> List<Text> {
  claim every id: Text { result.has(id) == lists(self, positions, id) }

  positions.list().map(at => @articles.get(at) else panic("a bulletin has its notices' articles"))
}

// `gained` and `lost` are positions in its bulletin's articles, and `because` in its causes. The
// queries are only ever shown, and take much less memory as text.
pub data Notice {
  reader: Text,
  name: Text,
  before: Text,
  after: Text,
  gained: BitSet,
  lost: BitSet,
  because: BitSet,
}

pub fn Notice.kept_its_results(self) -> Bool { @gained.is_empty() and @lost.is_empty() }

// The ids of a notice's bulletin and search. So notices are stored in the order they're listed in:
// latest commit first, and then by search.
pub type NoticeKey = (Text, Text)

// Turns each hex digit of a new id upside down, so that later bulletins sort before earlier ones.
pub fn bulletin_id(new_id: Str) -> Text {
  var id = ""
  for digit in new_id.bytes {
    id.add((15 - Int(digit.to_digit(16) else panic("a new id is in hex"))).hex(1))
  }

  id
}

test "a later bulletin sorts first" (a: u32, b: u32) {
  expect (bulletin_id(Int(a).hex(32)) < bulletin_id(Int(b).hex(32))) == (a > b)
}

// A notice's id, as its reader sees it.
pub fn id_of(key: NoticeKey) -> Text { "{key.0}-{key.1}" }

pub fn key_of(id: Str) -> NoticeKey? {
  (bulletin, search) = id.cut('-')
  (bulletin, try search)
}
