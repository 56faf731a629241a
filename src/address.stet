// An email address is what identifies a person, so it has one spelling.
import unicode
import server/account

pub type Address = distinct Text

// Returns none if `text` isn't an email address. All outside text goes through this.
pub fn Address.read(text: Str) -> Address? {
  // Folding can split a letter from its accent or leave two that combine, so it's composed twice.
  spelling = unicode.nfc(unicode.fold_simple(unicode.nfc(unicode.trim(visible(text)))))
  if account.is_email(spelling) { Address(spelling) } else { none }
}

// Drops the characters that show as nothing, such as a zero-width space.
pub fn visible(text: Str) -> Text {
  var shown = ""
  for char in text.chars {
    if not unicode.is_default_ignorable(char) { shown.push_char(char) }
  }

  shown
}

// A ligature such as `ﬁ`, or a full-width `ｘ`, passes for plain letters but makes another address.
pub fn Address.has_styled_letter(self) -> Bool {
  Text(self).chars.any(char => Int(char) > 127 and unicode.nfkc("{char}").is_ascii())
}

// Nobody gets mail at `ann..lee@example.com`, `ann.@example.com` or `react@18.2.0`. `Address.read`
// allows them, since an account or an invitation may already have one.
pub fn Address.is_junk(self) -> Bool {
  text = Text(self)
  before_digits = unicode.split_suffix_where(text, char => unicode.is_digit(char)).0
  text.contains("..") or text.contains(".@") or before_digits.ends_with(".")
}

// The router and signing up both refuse an address such as `a/../b@example.com`, so an invitation
// to it could be neither withdrawn nor accepted.
pub fn Address.fits_in_path(self) -> Bool {
  not Text(self).split('/').any(segment => segment is "." | "..")
}
