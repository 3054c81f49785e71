// The languages that a letter can be in, by their ISO 639 codes. Their words are in letters/.
pub table Language | english_name: Str    | direction: Str {
  ar               | "Arabic"             | "rtl"
  de               | "German"             | "ltr"
  en               | "English"            | "ltr"
  es               | "Spanish"            | "ltr"
  fr               | "French"             | "ltr"
  it               | "Italian"            | "ltr"
  ja               | "Japanese"           | "ltr"
  ru               | "Russian"            | "ltr"
  zh               | "Simplified Chinese" | "ltr"
}
