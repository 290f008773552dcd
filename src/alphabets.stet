// Names the parts of Unicode that are written from the right. They're given here by number, since
// an editor would show the two ends of a range the wrong way round.

// Whether it's in a range that Unicode keeps for Hebrew, Arabic and other such alphabets.
pub fn is_right_to_left(c: Char) -> Bool {
  c is '\u{590}'..='\u{8ff}' | '\u{fb1d}'..='\u{fdff}' | '\u{fe70}'..='\u{fefc}'
    or c is '\u{10800}'..='\u{10fff}' | '\u{1e800}'..='\u{1efff}'
}

// Alef to tav.
pub fn is_hebrew_letter(c: Char) -> Bool { c is '\u{5d0}'..='\u{5ea}' }

// This takes in vowel signs, digits and the letters that other languages add.
pub fn is_arabic(c: Char) -> Bool { c is '\u{600}'..='\u{6ff}' }

// Hamza to yeh.
pub fn is_arabic_letter(c: Char) -> Bool { c is '\u{621}'..='\u{64a}' }

// Alef, beh, teh, theh, lam, noon and yeh, which are little more than a stroke inside a word.
pub fn is_narrow_arabic_letter(c: Char) -> Bool {
  c is '\u{627}' | '\u{628}' | '\u{62a}' | '\u{62b}' | '\u{644}' | '\u{646}' | '\u{64a}'
}

// Seen to zah.
pub fn is_wide_arabic_letter(c: Char) -> Bool { c is '\u{633}'..='\u{638}' }
