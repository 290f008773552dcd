test "no character's estimate is less than two thirds of its widest" {
  for code in 0..0x20000 {
    if Char.of(u32(code)) is some(c) { expect 2 * widest_char_width(c) <= 3 * char_width(c) }
  }
}
