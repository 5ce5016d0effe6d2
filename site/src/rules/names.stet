// The two ways to compare names, which differ on purpose in how they take quotes.
import unicode

const quotes: List<Char> = ['\'', '"', '‘', '’', '“', '”', '„', '«', '»']

// Two boxes or two jobs share a name if it has the same key. That ignores case, extra spaces and
// the kind of quote, even single against double, since such names are easily mistaken.
pub fn name_key(name: Str) -> Text {
  spaced = unicode.words(unicode.name_key(name)).join(" ")
  unicode.split_where(spaced, c => quotes.has(c)).join("'")
}

// What a search compares. A phone types curly quotes where a laptop types straight ones, so those
// are alike. But single and double ones stay apart, so that 6' finds feet and not inches.
pub fn search_key(text: Str) -> Text {
  unicode.name_key(text).replace("‘", "'").replace("’", "'").replace("“", `"`).replace("”", `"`)
}
