// Keeps right-to-left text from moving what's beside it, in a viewer that follows Unicode's
// bidirectional rules.
import unicode { category }

// The isolate lets the text run in its own direction. The left-to-right marks outside it keep the
// line in order even in a viewer that doesn't know isolates.
const opening_marks = "\u{200e}\u{2068}"
const closing_marks = "\u{2069}\u{200e}"

// Puts invisible marks around text that needs them. It mustn't have direction marks of its own.
pub fn isolated(take text: Text) -> Text {
  if text.is_ascii() or not text.chars.any(is_right_to_left) { return text }
  opening_marks + text + closing_marks
}

// In bytes, of text in which any number of parts have been isolated.
pub fn size_without_marks(text: Str) -> Int {
  text.size - text.count(opening_marks) * (opening_marks.size + closing_marks.size)
}

// This goes by the blocks that Unicode keeps for such scripts. A viewer takes any character there
// that it doesn't know to run from right to left, so only long-standing exceptions are left out.
fn is_right_to_left(char: Char) -> Bool {
  match Int(char) {
    // Persian digits, which move nothing by themselves.
    0x6f0..=0x6f9 => false
    // Arabic signs with no direction of their own, such as the comma and the percent sign.
    0x606 | 0x607 | 0x609 | 0x60a | 0x60c | 0x60e | 0x60f | 0x66a | 0x6de | 0x6e9 => false
    // Such signs in N'Ko, and among the Hebrew and Arabic presentation forms.
    0x7f6..=0x7f9 | 0xfb29 | 0xfd3e | 0xfd3f | 0xfdfd => false
    // Such signs in Phoenician, Avestan and Arabic mathematics.
    0x1091f | 0x10b39..=0x10b3f | 0x1eef0 | 0x1eef1 => false
    // Hebrew, Arabic, Syriac, Thaana and N'Ko. A combining mark follows its letter's direction, and
    // these have all been in Unicode since 2010. Many marks in the ranges below are newer, starting
    // with U+07FD, so a viewer may not know them. Isolating one needlessly moves nothing.
    0x590..=0x7fc => category(char) is not :nonspacing_mark
    // The end of N'Ko, Samaritan, Mandaic, and later additions to Syriac and Arabic.
    0x7fd..=0x8ff => true
    // The Hebrew and Arabic presentation forms.
    0xfb1d..=0xfdff | 0xfe70..=0xfefe => true
    // Ancient scripts such as Phoenician, Aramaic and Avestan, and also Hanifi Rohingya and Yezidi.
    0x10800..=0x10fff => true
    // Mende Kikakui, Adlam, Siyaq numbers and Arabic mathematical letters.
    0x1e800..=0x1efff => true
    else => false
  }
}
