// Keeps the words of a name in order when it's written from the right.
import unicode
import ./alphabets

// It's invisible, and a browser takes it for a letter that's written from the right.
const right_to_left_mark = '\u{200f}'

pub fn is_right_to_left(c: Char) -> Bool {
  c == right_to_left_mark or alphabets.is_right_to_left(c)
}

fn has_direction(c: Char) -> Bool { unicode.is_letter(c) or c == right_to_left_mark }

// A browser orders each row by itself, so a number or a dash that's beside a break in a
// right-to-left name would go to the wrong end. A mark stands in for the letter across the break.
pub fn keep_across_breaks(take rows: List<Text>) -> List<Text> {
  for index in 1..rows.size {
    (above, below) = (rows[index - 1].char_list(), rows[index].char_list())
    last_letter = above.last_where(c => has_direction(c)) else continue
    if not is_right_to_left(last_letter) { continue }
    if below is [first, ..] and not has_direction(first) {
      rows[index] = "{right_to_left_mark}{rows[index]}"
    }

    goes_on = below.first_where(c => has_direction(c)) is some(next) and is_right_to_left(next)
    if goes_on and above.last() != last_letter { rows[index - 1].push_char(right_to_left_mark) }
  }

  rows
}
