// An article, as far as tags are concerned. Its body is kept by the help center.

// The help center's own name for an article, such as its number or the last part of its address.
pub type ArticleId = Text
  where 1 <= it.size <= 80 and it.bytes.all(byte => id_bytes.has(byte)),
    "must be 1 to 80 letters, digits, - and _"

const id_bytes = ascii_set_where(c => c is 'a'..='z' | 'A'..='Z' | '0'..='9' | '-' | '_')

pub data Article { title: Text, tags: Set<Text> }
