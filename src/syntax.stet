// Reads and writes queries, such as `billing and not (legacy or draft)`. `not` binds most tightly,
// then `and`, then `or`. Case doesn't matter.
import scan { Scanner }
import unicode
import ./query { Join, Query, title_prefix }
import ./tag

// This bounds the work of a trial, which runs every saved search.
pub const max_words = 64

// `write` adds parentheses, but never nests a query more deeply than it has words. So with this
// limit, it can't make a query too deep to be read back.
pub const max_nesting = max_words

pub type QueryText = Text where it.size <= 2000

pub type SyntaxError = too_long | too_deep | expected_term | expected_operator | unclosed

pub table SyntaxError.message(self) -> Literal {
  :too_long          => "has more than 64 words"
  :too_deep          => "is nested more than 64 deep"
  :expected_term     => "needs a tag's name, `not` or `(` where it has something else"
  :expected_operator => "needs `and` or `or` between its parts"
  :unclosed          => "has a `(` with no `)`"
}

table keyword(join: Join) -> Str {
  :all_of => "and"
  :any_of => "or"
}

// The tokens that are left to read, with the next one last.
type Parser { tokens: List<Str> }

fn tokens_of(text: Str) -> List<Str> {
  var input = scan.new(text), tokens = List<Str>()
  while input.skip_to_token() is not none {
    start = input.offset()
    if not (input.eat("(") or input.eat(")")) { _ = input.eat_until_one_of(word_ends) }
    tokens.push(input.text_since(start))
  }

  tokens
}

const word_ends = ascii_set("() \t\r\n")

fn Parser.eat(edit self, token: Str) -> Bool {
  if @tokens.last() != token { return false }
  _ = @tokens.pop()
  true
}

fn Parser.joined(edit self, join: Join, depth: Int) -> Query {
  var parts = List<Query>()
  loop {
    parts.push(match join {
      // allow(may-not-terminate): each level of nesting adds to `depth`, which `operand` limits.
      :any_of => @joined(:all_of, depth)
      :all_of => @operand(depth)
    })

    if not @eat(keyword(join)) { break }
  }

  if parts is [only] { only } else { :group(join, parts) }
}

fn Parser.operand(edit self, depth: Int) -> Query {
  if depth > max_nesting { fail SyntaxError.too_deep }
  token = @tokens.pop() else fail SyntaxError.expected_term
  match token {
    "not" => :negated(@operand(depth + 1))
    "true" => :group(:all_of, [])
    "false" => :group(:any_of, [])
    "(" => {
      inner = @joined(:any_of, depth + 1)
      if @tokens.is_empty() { fail SyntaxError.unclosed }
      if not @eat(")") { fail SyntaxError.expected_operator }
      inner
    }
    else => if is_term(token) { :term(token) } else { fail SyntaxError.expected_term }
  }
}

fn is_term(token: Str) -> Bool {
  word = token.strip_prefix(title_prefix) else return tag.is_name(token)
  not word.is_empty() and word.chars.all(is_in_word)
}

// A title's words are its runs of letters, digits and combining marks, apart from the marks that
// end an emoji.
pub fn is_in_word(c: Char) -> Bool {
  if c is '\u{fe0e}' | '\u{fe0f}' | '\u{20e3}' { return false }
  unicode.is_letter(c) or unicode.is_digit(c) or unicode.category(c).label.starts_with("M")
}

// Gives a query and a title one spelling, however they were typed.
pub fn folded(text: Str) -> Text { unicode.name_key(text) }

pub fn parse(text: Str) -> Query {
  lowered = folded(text)
  tokens = tokens_of(lowered)
  if tokens.count(token => token != "(" and token != ")") > max_words { fail SyntaxError.too_long }

  var parser = Parser { tokens: tokens.reversed() }
  parsed = parser.joined(:any_of, 0)
  if not parser.tokens.is_empty() { fail SyntaxError.expected_operator }
  parsed
}

pub fn write(query: Query) -> Text {
  match query {
    :term(name) => name
    :negated(inner) => "not {write_operand(inner)}"
    :group(:all_of, []) => "true"
    :group(:any_of, []) => "false"
    :group(join, parts) => parts.map(write_operand).join(" {keyword(join)} ")
  }
}

fn write_operand(query: Query) -> Text {
  if query is :group(_, [_, ..]) { "({write(query)})" } else { write(query) }
}
