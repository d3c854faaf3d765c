// What a tag may be called.

pub const max_name_size = 40

pub const name_bytes = ascii_set("abcdefghijklmnopqrstuvwxyz0123456789-_")

// A query couldn't name a tag that was spelled like one of these.
const keywords: List<Text> = ["and", "or", "not", "true", "false"]

pub fn is_name(text: Str) -> Bool {
  1 <= text.size <= max_name_size
    and text.bytes.all(byte => name_bytes.has(byte))
    and not keywords.any(keyword => keyword == text)
}

pub type TagName = Text
  where is_name(it), "must be 1 to 40 of a-z, 0-9, - and _, and not a keyword of queries"

expect is_name("two-factor_2") and is_name("a".repeat(40)) and is_name("notes")
expect not is_name(each("", "Billing", "a b", "title:a", "é", "not", "true", "a".repeat(41)))
