fn pattern(message: Str, item: Str) -> Text { copy possible_patterns(message, item)[0] }

test pattern {
  "no such user: ann", "ann"                    => "no such user: *"
  "cannot plan for ann", "ann"                  => "cannot plan for *"
  "My File.txt: not found", "My File.txt"       => "*: not found"
  "timed out after 3.2s (request 9f3c-77)", "a" => "timed out after * (request *)"
  "HTTP 503 from https://example.com/x", "503"  => "HTTP 503 from *"
  "error 1048576 in row 12", "12"               => "error * in row *"
  `can't open 'it's mine': "no" "unclosed`, "x" => `can't open '*': "*" "unclosed`
  "bounced   for bo@example.com.", "é"          => "bounced for *."
}

fn pattern_with_quotes(message: Str, item: Str) -> Text { pattern(message, item) }

test pattern_with_quotes {
  // The item's quotes go, with a word that it's in
  "cannot create ‘ann’: File exists", "ann" => "cannot create *: File exists"
  "no ‘ann.txt’, or ‘out/ann’", "ann"       => "no *.txt, or *"
  "cat: 'a b/a b.txt': gone", "a b"         => "cat: *: gone"
  `KeyError: "'ann'"`, "ann"                => "KeyError: *"
  `cat: 'it'\''s $5': gone`, "it's $5"      => "cat: *: gone"
  `no ‘O\’Neil’`, "O’Neil"                  => "no *"
  "用户“ann”不存在", "ann"                  => "用户*不存在"

  // A mark may touch it without being around it
  "ann’s account is “gone ann”", "ann"      => "*’s account is “gone *”"
  "no 'ann's file' here", "ann"             => "no '*' here"

  // Other quotes stay
  "no ‘red’ or 'blue' or \"green\"", "ann"  => "no ‘red’ or '*' or \"*\""
  "no ‘annex’ or ‘joann’ or ‘anné’", "ann"  => "no ‘annex’ or ‘joann’ or ‘anné’"
  "open('in/ann'):busy", "ann"              => "open('*'):busy"
  `{"ann":17,"ok":true}`, "ann"             => `{"*":"*","*":true}`
  `{"path": "in/ann"}`, "ann"               => `{"*": "*"}`
}

test "any message has a pattern of one line" (message: Text, item: Text) {
  expect not pattern(message, item).contains("\n")
}

fn pattern_for_ann(message: Str) -> Text { pattern(message, "ann") }

test pattern_for_ann {
  // Where a field may be
  `{"error":"no such customer","id":1002}`    => `{"error":"no such customer","*":"*"}`
  `{"a":[{"id":1,"Error": {"CODE":503}}]}`    => `{"*":[{"*":"*","error":{"code":503}}]}`
  `{'id': 5, 'reason': "can't find ann"}`     => `{'*': "*", "reason":"can't find *"}`
  "id=17;path=/a/b;status=503;took=1s"        => "*;status=503;took=*"
  "error_code=1 zip-code=2 statuses=3"        => "error_code=* zip-code=* statuses=*"
  `got '{"error":"busy","user":"bo"}' back`   => `got '"error":busy' back`
  `got "{\"error\":\"busy\"}"`                => `got ""error":busy"`
  `got "{"error":"busy"}"`                    => `got ""error":busy"`
  `a stray " and {"error":"busy"}`            => `a stray " and {"error":busy}`
  `dir="C:\" status=503`                      => `dir="C:\" status=503`

  // Codes
  `code=7 code="7" code='007' errno=-2`       => "code=7 code=7 code=007 errno=-2"
  "code=1234 code=1.5 code=5xx code=1/2"      => "code=* code=* code=* code=*"
  "(status=503) status=503. status=503,again" => "(status=503) status=503. status=503,again"
  "status=503:Unavailable"                    => "status=503:Unavailable"

  // Inside a value
  `msg="no \"red\" or 'blue' at /x for ann"`  => `msg="no "*" or '*' at * for *"`
  `msg="no "red" here" host="east"`           => `msg="no "*" here" host=*`
  `msg="HTTP 503, 404 rows, status=7"`        => `msg="HTTP 503, * rows, status=7"`
  `msg="{\"error\":\"busy\",\"id\":\"x\"}"`   => `msg={"error":busy,"*":"*"}`
  `msg="no user:\nann\tin row\n7"`            => `msg="no user: * in row *"`
  "msg=http://x/y?a=1&user=bo"                => "msg=*"
  `{"detail":["too long","row 7"]}`           => `{"detail":"too long, row *"}`
  `{"error":"cut sho`                         => `{"error":"cut sho"`

  // Other fields
  `note="status=503" ids=[1, "a"] n=1,234`    => "note=* ids=* n=*"
  `{"error":"busy","trace":"at \"x\" cut sho` => `{"error":busy,"*":"*"`
  "level=warn url=https://x/y?id=1&user=bo"   => "level=warn *"
  `open "a b": no such file`                  => `open "*": no such file`
}

fn pattern_where_rules_differ(message: Str) -> Text { pattern_for_ann(message) }

test pattern_where_rules_differ {
  // Prose has no escapes, and its quotes have to be closed clear of a word
  `said "a \" b" here`  => `said "*" b" here`
  `note="a \" b" here`  => "note=* here"
  `said "red"ish here`  => `said "red"ish here`
  `note="red"ish here`  => "note=*ish here"

  // Only an ASCII letter makes the item's closing mark an apostrophe
  "用户'ann'不存在"     => "用户*不存在"

  // Fewer numbers are codes in prose than in fields
  "message 7, error -7" => "message *, error *"
  "message=7, error=-7" => "message=7, error=-7"
}

test "a field's code is never the item, and its name only if other failures say so" {
  expect possible_patterns("status=404", "404") == ["status=404"]
  expect possible_patterns("status=404", "status") == ["status=404", "*=*"]
  expect pattern("no reply to status=404", "status=404") == "no reply to *"
}

// Random text would seldom have a field in it.
const scraps: List<Text> = [
  `"`,
  "'",
  `\`,
  " ",
  "=",
  ":",
  ",",
  "[",
  "]",
  "é",
  "7",
  "id",
  "msg",
  `"error":`,
  "code=",
  `\n`,
  "‘",
  "’",
]

type Scrap = Int where 0 <= it <= 17

test "a message that's made of scraps of fields has patterns of one line" (
  message: List<Scrap>,
  item: List<Scrap>,
) {
  [text, name] = [message, item.first_items(2)].map(
    list => list.map(at => copy scraps[at]).join("")
  ) else panic("there are two")
  expect possible_patterns(text, name)
    .all(it => not it.contains("\n") and not it.contains("\u{FFFD}"))
}
