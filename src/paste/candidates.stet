// Judges whether a pasted word is an address to invite. Every reason for `bad_address` is here.
import unicode
import ../address { Address }
import ./links { is_link }
import ./signs { is_punctuation }

// Some text with an @, which is meant to be an address, and what was noticed around it.
pub data Candidate {
  typed: Str,
  follows_reference: Bool = false,  // as `neil` does in `o&#39;neil@example.com`
  has_several_words: Bool = false,  // in its angle brackets
}

pub type Flaw =
  | link
  | lost_letter
  | after_reference
  | split
  | stray_sign
  | not_an_address
  | styled_letter
  | junk
  | unfit_for_path

pub type Verdict = sound(Address) | flawed(Flaw)

// Returns the text that the entry shows, and the verdict on it.
pub fn Candidate.judge(self) -> (Str, Verdict) {
  // Trimming a link, or the U+FFFD that stands for a lost letter, could leave a stranger's address.
  if is_link(@typed) { return (@typed, :flawed(:link)) }
  if @typed.contains("\u{fffd}") { return (@typed, :flawed(:lost_letter)) }

  text = trim_punctuation(@typed)
  (text, @judge_trimmed(text))
}

fn Candidate.judge_trimmed(self, text: Str) -> Verdict {
  if @follows_reference { return :flawed(:after_reference) }
  if @has_several_words and has_gap(text) { return :flawed(:split) }
  if has_stray_sign(text) { return :flawed(:stray_sign) }

  address = Address.read(text) else return :flawed(:not_an_address)
  if has_styled_letter(address) { return :flawed(:styled_letter) }
  if is_junk(address) { return :flawed(:junk) }
  if not fits_in_path(address) { return :flawed(:unfit_for_path) }
  :sound(address)
}

// No address ends in punctuation, but `_ann@example.com` and `+15550100@example.com` begin with it.
// So such a sign stays unless it follows the address too, as in `_ann@example.com_`.
fn trim_punctuation(word: Str) -> Str {
  (rest, closing) = unicode.split_suffix_where(word, char => is_punctuation(char))
  kept = "#$%&+/=^_~".chars.filter(sign => not closing.chars.has(sign))
  unicode.split_prefix_where(rest, char => is_punctuation(char) and not kept.has(char)).1
}

// A bar or a brace divides words too, but an address can have it. Any sign beyond ASCII is stray.
const gap_signs = ascii_set(" \t\",:;<>()[]")

// `<ann. lee@example.com>` isn't meant for Lee. The accent U+0338 turns `>` into `≯`, so text that
// has it can only be judged once it's composed into an address.
fn has_gap(text: Str) -> Bool {
  text.find_in(gap_signs) is not none and not text.contains("\u{338}")
}

// `Ann—ann@example.com` has an address's shape, and would hold a second place for Ann. Cutting it
// at the dash could invite a stranger, so the lead is told instead.
fn has_stray_sign(text: Str) -> Bool {
  text.chars.any(
    char => Int(char) > 127 and is_punctuation(char) and not unicode.is_default_ignorable(char)
  )
}

// A ligature such as `ﬁ`, or a full-width `ｘ`, passes for plain letters but makes another address.
fn has_styled_letter(address: Address) -> Bool {
  Text(address).chars.any(char => Int(char) > 127 and unicode.nfkc("{char}").is_ascii())
}

// Nobody gets mail at `ann..lee@example.com`, `ann.@example.com` or `react@18.2.0`. `Address.read`
// allows them, since an account or an invitation may already have one.
fn is_junk(address: Address) -> Bool {
  text = Text(address)
  before_digits = unicode.split_suffix_where(text, char => unicode.is_digit(char)).0
  text.contains("..") or text.contains(".@") or before_digits.ends_with(".")
}

// The router and signing up both refuse an address such as `a/../b@example.com`, so an invitation
// to it could be neither withdrawn nor accepted.
fn fits_in_path(address: Address) -> Bool {
  not Text(address).split('/').any(segment => segment is "." | "..")
}
