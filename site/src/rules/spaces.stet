// Text that's copied from a web page has no-break and thin spaces, which look like any other.

pub fn with_plain_spaces(text: Str) -> Text {
  text.replace("\u{a0}", " ").replace("\u{2009}", " ").replace("\u{202f}", " ")
}
