expect parse("") == []
expect parse("a\nb") == ["a", "b"]
expect parse("\u{FEFF}a\r\n\r\n  \n b c \n") == ["a", " b c "]
expect parse("a\n\nb\u{0}c\n") fails InvalidLine { line_number: 3, .. }
expect parse(['a', '\n', 0xFF]) fails InvalidLine { line_number: 2, .. }

test command_for {
  ["gzip"], "a b"                        => ["gzip", "a b"]
  ["cp", `{}`, `out/{}.{}`], "a"         => ["cp", "a", "out/a.a"]
  ["echo", `<{}>`], `{}; rm -rf "$HOME"` => ["echo", `<{}; rm -rf "$HOME">`]
}

expect Template.of([]) is none
expect Template.of([`./{}`]) is none
