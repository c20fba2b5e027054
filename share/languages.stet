// The languages that a guide can record, and that visitors can ask for.
pub table Language | label: Str {
  hindi            | "Hindi"
  english          | "English"
  assamese         | "Assamese"
  bengali          | "Bengali"
  gondi            | "Gondi"
  gujarati         | "Gujarati"
  kannada          | "Kannada"
  malayalam        | "Malayalam"
  marathi          | "Marathi"
  odia             | "Odia"
  punjabi          | "Punjabi"
  tamil            | "Tamil"
  telugu           | "Telugu"
  urdu             | "Urdu"
  sign_language    | "Indian Sign Language"
  french           | "French"
  german           | "German"
  italian          | "Italian"
  japanese         | "Japanese"
  mandarin         | "Mandarin"
  russian          | "Russian"
  spanish          | "Spanish"
}

pub fn labels(spoken: [Language]) -> Text {
  spoken.map(language => Text(language.label)).join(", ")
}
