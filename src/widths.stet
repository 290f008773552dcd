// Guesses how wide text is in Times, in thousandths of the font's size. Only the browser knows for
// sure, so there are two guesses. Lines are set by the estimate, and the widest says whether they
// can still be read when they're squeezed.
import unicode
import ./alphabets

// Whether letters can still be read at this width. They have to keep two thirds of their own.
pub fn is_legible(natural: Int, squeezed: Int) -> Bool { 3 * squeezed >= 2 * natural }

// A fair guess at a character's width in the roman face.
fn char_width(c: Char) -> Int {
  match c {
    ' ' | '.' | ',' | '·' | '′' => 250
    'i' | 'j' | 'l' | 't' | ':' | ';' | '/' => 278
    'f' | 'r' | 'I' | '-' | '!' | '(' | ')' | '\'' | '’' => 333
    's' | 'J' | '°' => 390
    'a' | 'c' | 'e' | 'z' | '?' | '“' | '”' => 444
    'F' | 'P' | 'S' | '+' => 556
    'E' | 'L' | 'T' | 'Z' => 611
    'm' | 'w' | '&' => 760
    'M' | 'W' | '@' | '%' | '—' => 915
    'A'..='Z' => 710
    ' '..='~' => 500
    'ш' | 'щ' => 770
    'Ш' | 'Щ' | 'Ю' => 1010
    _ if alphabets.is_wide_arabic_letter(c) => 850
    '\u{fe0f}' => 560  // This turns the sign before it into an emoji.
    else => unicode.char_width(c) * if unicode.is_upper(c) { 750 } else { 560 }
  }
}

// The most that a character is likely to take in any face. A line may be set at exactly its
// estimate, so `char_width` has to be at least two thirds of this. Change the two together.
fn widest_char_width(c: Char) -> Int {
  match c {
    ' ' | '.' | ',' | '|' => 250
    'i' | 'l' | '\'' | '/' | '\\' => 278
    'f' | 'j' | 't' | '!' | '(' | ')' | '-' | ':' | ';' | '[' | ']' | '`' => 333
    'I' | 's' => 389
    'c' | 'e' | 'r' | 'z' => 444
    'b' | 'd' | 'h' | 'k' | 'n' | 'p' | 'q' | 'u' | 'S' | '"' | '~' => 556
    'F' | 'P' | '+' | '<' | '=' | '>' | '^' => 611
    'B' | 'E' | 'L' | 'T' | 'Z' => 667
    'A' | 'C' | 'D' | 'N' | 'R' | 'U' | 'V' | 'X' | 'Y' | 'w' => 722
    'G' | 'H' | 'K' | 'O' | 'Q' => 778
    'm' | '&' => 833
    'M' | 'W' | '@' | '%' => 1000
    ' '..='~' => 500

    // The rest of the Latin alphabet, and then Cyrillic and Greek.
    'æ' | 'œ' | 'ď' | 'ŉ' | 'ŵ' => 750
    'ß'..='ž' if unicode.is_lower(c) => 600
    'ạ'..='ỹ' if unicode.is_lower(c) => 634
    'ш' | 'щ' => 844
    'ж' | 'м' | 'ф' | 'ы' | 'ю' | 'φ' | 'ψ' | 'ω' | 'ώ' => 781
    'а'..='я' | 'ά'..='ώ' => 590
    'Ш' | 'Щ' | 'Ю' => 1126
    'Ж' | 'М' | 'Ф' | 'Ы' | 'Μ' | 'Φ' | 'Ψ' => 989
    'А'..='Я' | 'Α'..='Ω' => 801

    // Hebrew, and then Arabic as it's written inside a word.
    _ if alphabets.is_hebrew_letter(c) => 710
    _ if alphabets.is_narrow_arabic_letter(c) => 340
    _ if alphabets.is_wide_arabic_letter(c) => 950
    _ if alphabets.is_arabic_letter(c) => 650
    else => if unicode.char_width(c) == 2 { 1250 } else { char_width(c) * 3 / 2 }
  }
}

pub fn estimate(text: Str) -> Int { text.char_list().sum(c => char_width(c)) }

// The last letter of an Arabic word can be this much wider, for its tail.
const arabic_tail = 650

pub fn widest(text: Str) -> Int {
  arabic_words =
    unicode.split_where(text, c => not alphabets.is_arabic(c)).count(word => not word.is_empty())
  text.char_list().sum(c => widest_char_width(c)) + arabic_words * arabic_tail
}
