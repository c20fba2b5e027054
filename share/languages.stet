// The languages that a guide can record, and that visitors can ask for.
pub table Language | label: Str {
  hindi            | "Hindi"
  english          | "English"
  assamese         | "Assamese"
  bengali          | "Bengali"
  gondi            | "Gondi"
  gujarati         | "Gujarati"
  kannada          | "Kannada"
  malayalam        | "Malayalam"
  marathi          | "Marathi"
  odia             | "Odia"
  punjabi          | "Punjabi"
  tamil            | "Tamil"
  telugu           | "Telugu"
  urdu             | "Urdu"
  sign_language    | "Indian Sign Language"
  french           | "French"
  german           | "German"
  italian          | "Italian"
  japanese         | "Japanese"
  mandarin         | "Mandarin"
  russian          | "Russian"
  spanish          | "Spanish"
}

// A drive that needs one of these earns the language allowance.
pub fn Language.is_foreign(self) -> Bool {
  self is :english | :french | :german | :italian | :japanese | :mandarin | :russian | :spanish
}

pub fn labels(spoken: [Language]) -> Text {
  spoken.map(language => Text(language.label)).join(", ")
}
