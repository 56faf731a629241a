// Tells a link from an address.
import unicode
import ../address { visible }
import ./signs { is_punctuation }

// `https://example.com/@ann.lee` has an address's shape after its colon.
pub fn is_link(word: Str) -> Bool {
  (begins_link(word) and word.has('/')) or visible(word).contains("/@")
}

// `https//example.com` is a link that has lost its colon, but `a//b@example.com` is an address.
pub fn begins_link(word: Str) -> Bool {
  shown = visible(word)
  (signs, rest) = unicode.split_prefix_where(shown, char => is_punctuation(char))
  signs.contains("//")
    or rest.first_bytes(4).equals_no_case_ascii("www.")
    or (rest.cut('@').0.cut_text("//").1 is some(host) and host.has('.'))
}
