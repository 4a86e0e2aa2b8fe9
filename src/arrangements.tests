import unicode

test "a title may have any character but a line break or a control" {
  set_time_limit(120s)
  for code in 0..=0x10ffff {
    c = Char.of(u32(code)) else continue
    is_refused = unicode.category(c) is :control | :line_separator | :paragraph_separator
    expect (code, Title.of("Zo{c}e") is none) == (code, is_refused)
  }
}
