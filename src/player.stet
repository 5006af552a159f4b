// Whoever has a seat: a person who has connected and given a name, or a bird that the server plays.
import ./wild { Kind }

pub const max_name_size = 16

// Rivals see a name, so it's one plain word, which can't add a line or a control code to their
// news.
pub type Name = Text
  where 1 <= it.size <= max_name_size, it.bytes.all(byte => byte.is_letter() or byte.is_digit())

// An id is never used twice, so nothing that's meant for one connection reaches a later one.
pub type PlayerId = distinct Int

pub type Identity = person(Name) | wild(kind: Kind, number: Int)
pub data Player { id: PlayerId, identity: Identity }

// Only a wild bird's name has a hyphen, so no person can pass for one.
pub fn Player.name(self) -> Text {
  match @identity {
    :person(name) => name
    :wild(kind, number) => "{kind.title}-{number}"
  }
}

pub fn Player.is_wild(self) -> Bool { @identity is :wild(_, _) }

expect Name.of("Ann2") is not none
expect Name.of(each("", "a b", "Bold-1", "a\u{1b}", "é", "abcdefghijklmnopq")) is none
