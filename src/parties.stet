// Businesses and their owners, who are known by a registration or identity number.
import json { Json }
import ./words { Name }

const id_bytes = ascii_set("ABCDEFGHIJKLMNOPQRSTUVWXYZ0123456789")
const separators = ascii_set(" -./")

// A number as someone typed it, such as "ab-12 345".
pub type TypedId = Text
  where 1 <= normalize(it).size <= it.size <= 64
      and normalize(it).bytes.all(byte => id_bytes.has(byte)),
    "must be up to 64 letters and digits, with any spaces, hyphens, dots or slashes"

// A number as it's stored and shown, such as "AB12345" or "0077". Compare two by their bare ids.
pub type PartyId = distinct Text

pub fn id_of(typed: TypedId) -> PartyId { PartyId(normalize(typed)) }

fn normalize(typed: Str) -> Text { typed.split_in(separators).list().join("").upper_ascii() }

// A bare id is an id without the zeros at its start. It's what ids are compared by, so that those
// zeros can't hide a tie, and it's never shown.
pub fn bare_id_of(id: Str) -> Str { id.trim_start_chars("0") }

pub data Party is Json { id: PartyId, name: Name }
pub data TypedParty is Json { id: TypedId, name: Name }

pub fn Party.bare_id(self) -> Str { bare_id_of(Str(@id)) }

pub fn Party.has_id(self, id: PartyId) -> Bool { @bare_id() == bare_id_of(Str(id)) }

pub fn TypedParty.party(self) -> Party { Party { id: id_of(@id), name: @name } }

expect id_of(each("AB12345", "ab-12 345", " Ab.123/45")) == "AB12345"
expect bare_id_of(each("10A0", "010A0", "00010A0")) == "10A0"
expect TypedId.of(each("", " - ", "АB1", "a\tb")) is none  // The third has a Cyrillic letter.
