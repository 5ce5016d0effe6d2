// When two names count as the same, for boxes and for jobs.
import unicode

const quotes: List<Char> = ['\'', '"', '‘', '’', '“', '”', '„', '«', '»']

// Names have the same key if they differ only in case, extra spaces and the kind of quote.
pub fn name_key(name: Str) -> Text {
  spaced = unicode.words(unicode.name_key(name)).join(" ")
  unicode.split_where(spaced, c => quotes.has(c)).join("'")
}
