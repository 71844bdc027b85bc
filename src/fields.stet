// Values that several routes read or send.
import error
import json { Json }
import sql { Row }
import unicode

pub type Name = Text where is_name(it), "must be 1 to 100 characters on one line, and not blank"

fn is_name(text: Str) -> Bool {
  text.char_count() <= 100
    and not unicode.trim(text).is_empty()
    and not text.chars.any(char => char.is_unsafe_to_print())
}

// A make and model of equipment, such as "Shure SM58". It may have characters that don't show, so
// it's only for a name that's already saved, or that may turn out to be.
pub type AnyModel = Text
  where is_name(it), "must be 1 to 100 characters on one line, and not blank. Retype it"

// A model's name that may be saved now.
pub type Model = AnyModel
  where shows_all(it), "has an invisible character or an unusual space. Retype it"

// Pasted text may have characters that make it another model, though it looks the same.
fn shows_all(model: Str) -> Bool {
  not unicode.trim(model).chars.any(char => {
    (char.is_space() and char != ' ')
      or char is '\u{ad}' | '\u{200b}'..='\u{200d}' | '\u{2060}' | '\u{feff}'
  })
}

// Refuses the request just as if the field had been read as a Model. Only a format's reader can get
// that type's message, so a bad name is put through one.
pub fn check_model(field: Str, model: AnyModel) {
  if shows_all(model) { return }

  _ = json.decode<Model>(json.encode(model)) catch unfit {
    fail error.with_field(error.new_with_cause(400, unfit.reason_as_sentence(), :invalid), field)
  }
}

// Two spellings name the same model if they have the same key.
pub fn model_key(model: Str) -> Text { unicode.name_key(model) }

pub fn has_repeats(names: [Text]) -> Bool {
  Set.of(names.map(name => unicode.name_key(name))).size < names.size
}

// The reply to a request that adds a row.
pub data Added is Json, Row { id: Int }
