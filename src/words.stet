// The kinds of text that people send.
import unicode

const handle_bytes = ascii_set("abcdefghijklmnopqrstuvwxyz0123456789-_")

// The id that an administrator picks for an agency or a person, such as "fire".
pub type Handle = Text
  where 1 <= it.size <= 64 and it.bytes.all(byte => handle_bytes.has(byte)),
    "must be 1 to 64 lower-case letters, digits, hyphens or underscores"

pub type Name = Text
  where it.char_count() <= 200 and not unicode.trim(it).is_empty(),
    "must be 1 to 200 characters, and not blank"

expect Handle.of("fire-2") is not none
expect Handle.of(each("", "Fire", "admin:ann", "a b")) is none
expect Name.of(each("", " \t")) is none

// A description, a question, an answer, a reason or an appeal's grounds.
pub type Prose = Text
  where it.char_count() <= 4000 and not unicode.trim(it).is_empty(),
    "must be 1 to 4000 characters, and not blank"
