fn message_in(errors: [u8], chunk_size: Int = 3) -> Text {
  var finder = Finder.new()
  for chunk in errors.chunks(chunk_size) { finder.add(chunk) }
  finder.finish()
}

expect message_in("") == ""
expect message_in("10%\r20%\rdisk full") == "disk full"
expect message_in("Traceback:\n  File \"x.py\", line 1\nKeyError: 'id'\n\n") == "KeyError: 'id'"

expect message_in("Error: refused\n    at main (x.js:1)\n}\n\nNode.js v22.1.0\n")
  == "Error: refused"

expect message_in("  first\r\n  second\r\n") == "second"
expect message_in("x" + "é".repeat(5000)) == "x" + "é".repeat(499)

test "the message doesn't depend on how the output was split" (errors: List<u8>) {
  expect message_in(errors, 1) == message_in(errors, 64)
}
