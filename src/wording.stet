// Names and other texts, as the person who reads them sees them. Only new ones are held to these
// rules: the stored types are looser, so that older rows still load.
import unicode
import ./state { Name, Reason }
import ./traits { Traits }

// Unicode doesn't call a blank Braille cell a space, but it looks like one.
fn is_space(char: Char) -> Bool { char.is_space() or char == '\u{2800}' }

// These draw nothing, though Unicode doesn't call them ignorable.
table is_blank_symbol(char: Char) -> Bool {
  '\u{fff9}'..='\u{fffc}'   => true  // the marks for annotations and embedded objects
  '\u{13430}'..='\u{13442}' => true  // the controls and blanks of Egyptian hieroglyphs
  '\u{16fe4}'               => true  // the filler of Khitan small script
  '\u{1d159}'               => true  // music's null notehead
  else                      => false
}

fn is_invisible(char: Char) -> Bool { unicode.is_default_ignorable(char) or is_blank_symbol(char) }

fn is_seen(char: Char) -> Bool {
  not (is_space(char) or is_invisible(char) or char.is_unsafe_to_print())
}

fn shows_something(text: Str) -> Bool { text.chars.any(char => is_seen(char)) }

// Values match byte for byte, so anything in one that can't be seen would disguise a twin.
fn is_plainly_spaced(value: Str) -> Bool {
  value.split(' ').all(word => not word.is_empty() and word.chars.all(char => is_seen(char)))
}

pub type NewReason = Reason where shows_something(it), "can't be blank"

pub type NewTraits = Traits
  where it.all((_, value) => is_plainly_spaced(value)),
    "must have values of visible words, with one ordinary space between them"

// A control character can make one name read as another, as by reversing it.
pub type NewName = Name
  where shows_something(it) and not it.chars.any(char => char.is_unsafe_to_print()),
    "can't be blank, or have a control character"

// Names with the same key differ only in case, in their spaces or in what's invisible.
pub fn name_key(name: Str) -> Text {
  var visible = ""
  for char in name.chars {
    if not is_invisible(char) {
      visible.push_char(if is_space(char) { ' ' } else { char })
    }
  }

  unicode.name_key(unicode.words(visible).join(" "))
}
