// The languages that a letter can be in, by their ISO 639 codes. Their words are in letters/.
pub table Language | english_name: Str {
  en               | "English"
  de               | "German"
  es               | "Spanish"
  fr               | "French"
  it               | "Italian"
}
