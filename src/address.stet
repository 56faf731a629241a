// An email address is what identifies a person, so it has one spelling.
import unicode
import server/account

pub type Address = distinct Text

// Returns none if `text` isn't an email address. All outside text goes through this.
pub fn Address.read(text: Str) -> Address? {
  // Folding can split a letter from its accent or leave two that combine, so it's composed twice.
  spelling = unicode.nfc(unicode.fold_simple(unicode.nfc(unicode.trim(visible(text)))))
  if account.is_email(spelling) { Address(spelling) } else { none }
}

// Drops the characters that show as nothing, such as a zero-width space.
pub fn visible(text: Str) -> Text {
  var shown = ""
  for char in text.chars {
    if not unicode.is_default_ignorable(char) { shown.push_char(char) }
  }

  shown
}
