// A person who has connected and given a name.

pub const max_name_size = 16

// Rivals see a name, so it's one plain word, which can't add a line or a control code to their
// news.
pub type Name = Text
  where 1 <= it.size <= max_name_size, it.bytes.all(byte => byte.is_letter() or byte.is_digit())

// An id is never used twice, so nothing that's meant for one connection reaches a later one.
pub type PlayerId = distinct Int

pub data Player { id: PlayerId, name: Name }

expect Name.of("Ann2") is not none
expect Name.of(each("", "a b", "a\u{1b}", "é", "abcdefghijklmnopq")) is none
