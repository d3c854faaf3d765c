// An article, as far as tags are concerned. Its body is kept by the help center.
import unicode
import ./query { title_prefix }
import ./syntax

// The help center's own name for an article, such as its number or the last part of its address.
pub type ArticleId = Text
  where 1 <= it.size <= 80 and it.bytes.all(byte => id_bytes.has(byte)),
    "must be 1 to 80 letters, digits, - and _"

const id_bytes = ascii_set_where(c => c is 'a'..='z' | 'A'..='Z' | '0'..='9' | '-' | '_')

pub data Article { title: Text, tags: Set<Text> }

// What a split's conditions see: the tags, and a term such as "title:refund" for each word.
pub fn Article.terms(self) -> Set<Text> {
  var terms = copy @tags
  for word in unicode.split_where(syntax.folded(@title), c => not syntax.is_in_word(c)) {
    if not word.is_empty() { terms.put("{title_prefix}{word}") }
  }

  terms
}

test "a title's words are terms, whatever their case and punctuation" {
  article = Article { title: "Can't pay? CAFE\u{301}-2", tags: Set.of<Text>(["faq"]) }
  expect article.terms().keys().join(" ") == "faq title:can title:t title:pay title:café title:2"
}

test "an emoji doesn't hide the word after it" {
  article = Article { title: "\u{26a0}\u{fe0f}Refund policy", tags: Set() }
  expect article.terms().keys().join(" ") == "title:refund title:policy"
}

test "every emoji separates words, however it's presented" {
  ranges = unicode.property_ranges("Emoji") else panic("Unicode has that property")
  ending = each("\u{fe0e}", "\u{fe0f}", "\u{fe0f}\u{20e3}", "\u{fe0f}\u{200d}")
  for range in ranges.chunks(2) {
    for code in range[0]..=range[1] {
      emoji = Char.of(u32(code)) else panic("an emoji is a character")
      terms = Article { title: "Pay {emoji}{ending}Refund{ending}", tags: Set() }.terms()
      expect terms.has("title:pay") and terms.has("title:refund")
    }
  }
}

test "a condition finds a word whose capitals are spelled differently" {
  (title, word) =
    each(("STRASSE", "straße"), ("Straße", "STRASSE"), ("ΟΔΟΣ.GR", "οδος"), ("Σ", "Σ"))
  expect syntax.parse("title:{word}").matches(Article { title, tags: Set() }.terms())
}
