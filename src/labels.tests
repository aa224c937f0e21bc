test is_label {
  "陳 源"  => true
  ""       => false
  "陳源 "  => false
  "陳\n源" => false
}

test blemish {
  "陳\u{3000}源"         => none
  "陳源\u{3000}"         => :padded("陳源\u{3000}")
  "陳\u{200B}源\u{3000}" => :invisible("陳\u{200B}源\u{3000}", '\u{200B}')
}
