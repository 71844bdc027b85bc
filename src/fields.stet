// Values that several routes read or send.
import json { Json }
import sql { Row }
import unicode

pub type Name = Text where is_name(it), "must be 1 to 100 characters on one line, and not blank"

fn is_name(text: Str) -> Bool {
  text.char_count() <= 100
    and not unicode.trim(text).is_empty()
    and not text.chars.any(char => char.is_unsafe_to_print())
}

// A make and model of equipment, such as "Shure SM58".
pub type Model = Name

// Two spellings name the same model if they have the same key.
pub fn model_key(model: Str) -> Text { unicode.name_key(model) }

pub fn has_repeats(names: [Text]) -> Bool {
  Set.of(names.map(name => unicode.name_key(name))).size < names.size
}

// The reply to a request that adds a row.
pub data Added is Json, Row { id: Int }
