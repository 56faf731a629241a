// A person's name, whether it's pasted or an admin sends it.

// The message has to be written out, so the limit is written beside it.
pub type Name = Text where it.char_count() <= 200, "can have at most 200 characters"
