expect parse("") == []
expect parse("a\nb") == ["a", "b"]
expect parse("\u{FEFF}a\r\n\r\n  \n b c \n") == ["a", " b c "]

expect parse("a\n\u{FEFF}\u{FEFF} b\n\u{FEFF} \r\n \u{FEFF}c\u{FEFF}")
  == ["a", " b", " \u{FEFF}c\u{FEFF}"]

expect parse("a\n\nb\u{0}c\n") fails InvalidLine { line_number: 3, .. }
expect parse(['a', '\n', 0xFF]) fails InvalidLine { line_number: 2, .. }

test command_for {
  ["gzip"], "a b"                        => ["gzip", "a b"]
  ["cp", `{}`, `out/{}.{}`], "a"         => ["cp", "a", "out/a.a"]
  ["echo", `<{}>`], `{}; rm -rf "$HOME"` => ["echo", `<{}; rm -rf "$HOME">`]
}

expect Template.of([]) is none
expect Template.of([`./{}`]) is none

test trim {
  "17"                => "17"
  " \t 17\t \t"       => "17"
  " a \t b "          => "a \t b"
  " \u{A0} a \u{A0} " => "\u{A0} a \u{A0}"
  " \u{C}a\r "        => "\u{C}a\r"
  " \u{FEFF}é\u{B}\t" => "\u{FEFF}é\u{B}"
}

expect trim_all([" b", "a ", "b", "\tc", "a\t"]) == ["b", "a", "c"]
