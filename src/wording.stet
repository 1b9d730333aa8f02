// Names and other texts, as the person who reads them sees them. Only new ones are held to these
// rules: the stored types are looser, so that older rows still load.
import unicode
import ./state { Name, Reason }
import ./traits { Traits }

fn shows_something(text: Str) -> Bool {
  text.chars.any(char => {
    not (char.is_space() or char.is_unsafe_to_print() or unicode.is_default_ignorable(char))
  })
}

pub type NewReason = Reason where shows_something(it), "can't be blank"

pub type NewTraits = Traits
  where it.all((_, value) => shows_something(value)), "can't have a blank value"

// A control character can make one name read as another, as by reversing it.
pub type NewName = Name
  where shows_something(it) and not it.chars.any(char => char.is_unsafe_to_print()),
    "can't be blank, or have a control character"

// Names with the same key differ only in case, in their spaces or in what's invisible.
pub fn name_key(name: Str) -> Text {
  var visible = ""
  for char in name.chars {
    if not unicode.is_default_ignorable(char) { visible.push_char(char) }
  }

  unicode.name_key(unicode.words(visible).join(" "))
}
