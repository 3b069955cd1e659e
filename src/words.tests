import system

test quote {
  "/srv/app"    => "/srv/app"
  ""            => `""`
  "two words"   => `"two words"`
  "*"           => `"*"`
  `say "a\b"`   => `"say \"a\\b\""`
  "a\nb"        => `"a\x0ab"`
  "caf\u{e9}"   => "\"caf\u{e9}\""
  "\u{202e}txt" => `"\xe2\x80\xaetxt"`
}

test "symbols and quotes end a word" {
  expected: List<Word> = [
    :symbol("("),
    :bare("age"),
    :symbol(">"),
    :bare("1h"),
    :symbol(")"),
    :quoted(`a\b`),
    :quoted("c d"),
  ]
  expect split(` (age>1h) 'a\b' "c\x20d" `) == expected
}

test "a broken quote is refused" {
  expect split(each(`"a`, `'a`, `"a\"`, `"\n"`, `"\x4"`, `"\xzz"`)) fails SyntaxError { .. }
}

test "any bytes are quoted safely, and read back as one word" (bytes: List<u8>) {
  text = system.decode_file_name(bytes)
  expect not quote(text).chars.any(char => char.is_unsafe_to_print())
  expect split(quote(text)).map(word => copy word.text()) == [text]
}
