// When two names are the same, and how a name is spelled when it's printed.
import unicode

// Names, numbered in the order that they first appear, and spelled as they were then.
pub type Names {
  pub readonly spellings: List<Text> = [],
  pub readonly numbers: Map<Text, Size> = Map(),
}

pub fn Names.new() -> Names { Names {} }

pub fn Names.find(self, name: Str) -> Size? { @numbers.get(key_of(name)) }

pub fn Names.find_or_add(edit self, name: Str) -> Size {
  number = @numbers.get_or_insert(key_of(name), @spellings.size)
  if number == @spellings.size { @spellings.push(spelling_of(name)) }
  number
}

// Names have the same key if they differ only in case, in how an accent or an apostrophe was typed,
// in invisible characters, or in the kind and number of spaces around their words.
pub fn key_of(name: Str) -> Text {
  if name.bytes.all(byte => byte is '!'..='~') { return unicode.name_key(name) }  // For speed.

  visible = unicode.split_where(name, char => is_invisible(char)).join("")
  straight = visible.replace("\u{2018}", "'").replace("\u{2019}", "'")
  unicode.name_key(unicode.words(straight).join(" "))
}

// Such as a byte order mark or a direction mark, which come with joined files and pasted text. Tags
// don't count, since they're what tells some flags apart.
fn is_invisible(char: Char) -> Bool {
  unicode.is_default_ignorable(char) and char is not '\u{e0020}'..='\u{e007f}'
}

pub fn is_blank(char: Char) -> Bool { char.is_space() or is_invisible(char) }

// A name from the list as it's printed, in an answer or a refusal.
pub fn spelling_of(name: Str) -> Text { unicode.trim(without_direction_controls(name)) }

// A name from a request as a refusal repeats it, with any spaces that were typed around it.
pub fn spelling_in_request(name: Str) -> Text { without_direction_controls(name) }

fn without_direction_controls(text: Str) -> Text {
  unicode.split_where(text, char => is_direction_control(char)).join("")
}

// The embeddings, overrides and isolates that pasted names come wrapped in.
fn is_direction_control(char: Char) -> Bool {
  char is '\u{202a}'..='\u{202e}' | '\u{2066}'..='\u{2069}'
}
