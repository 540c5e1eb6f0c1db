// What callers may call a floor, a landing or an escalator.

pub const max_name_size = 32

// Replies print names without quotes, so a name has no spaces, commas or equals signs. The word
// "exit" is kept for the goal of leaving the mall.
pub type Name = Text where 1 <= it.size <= max_name_size and it != "exit" and is_plain(it)

fn is_plain(word: Str) -> Bool {
  word.bytes.all(byte => byte is 'a'..='z' | 'A'..='Z' | '0'..='9' | '-' | '_')
}
