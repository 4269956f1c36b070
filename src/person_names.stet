// Which ways of writing a person's name count as the same.
import unicode

// The people who've been named so far.
pub type Names { keys: Set<Text> }

pub fn Names.new() -> Names { Names { keys: Set() } }

// Returns false if someone already has this name.
pub fn Names.add(edit self, name: Str) -> Bool { @keys.add(key(name)) }

pub fn is_blank(name: Str) -> Bool { key(name).is_empty() }

// Two names are the same if they have the same spelling, whatever their case.
pub fn key(name: Str) -> Text {
  unicode.name_key(unicode.split_where(name, is_ignored).join("").replace("’", "'"))
}

// What's unsafe to print is printed as U+FFFD, so ignoring both keeps a printed name the same.
fn is_ignored(c: Char) -> Bool {
  c is ',' | '\u{fffd}' or c.is_space() or c.is_unsafe_to_print() or unicode.is_default_ignorable(c)
}
