// Names, as the person who reads them sees them. Only new ones are held to these rules: the stored
// types are looser, so that older rows still load.
import unicode
import ./state { Name }

// A control character can make one name read as another, as by reversing it.
pub type NewName = Name
  where not it.chars.any(char => char.is_unsafe_to_print()), "can't have a control character"

// Names with the same key differ only in case, in their spaces or in what's invisible.
pub fn name_key(name: Str) -> Text {
  var visible = ""
  for char in name.chars {
    if not unicode.is_default_ignorable(char) { visible.push_char(char) }
  }

  unicode.name_key(unicode.words(visible).join(" "))
}
