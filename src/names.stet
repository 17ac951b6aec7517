// The ids and short texts that clients choose.

const id_characters = ascii_set("abcdefghijklmnopqrstuvwxyz0123456789-_")

// The id of a member or a record. It's safe in a path or a header as it is, and has no capitals, so
// that one id can't be spelled in two ways.
pub type Id = Text
  where 1 <= it.size <= 64 and it.bytes.all(byte => id_characters.has(byte)),
    "must be 1 to 64 lower-case letters, digits, hyphens or underscores"

pub type Title = Text
  where not it.is_blank() and it.char_count() <= 500, "must be 1 to 500 characters"

// A file is known by the SHA-256 of its bytes, in lower-case hex.
pub type FileHash = Text where it.size == 64 and it.bytes.all(byte => byte is '0'..='9' | 'a'..='f')
