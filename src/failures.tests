// Items and messages are made of the same few words, so an item is often in a message by chance.
const vocabulary: List<Text> = ["no", "in", "error", "HTTP", "7", "503", "a.txt", "it's", "a7"]

type Word = Int where 0 <= it <= 8
type Part = word(Word) | item | quoted_item | joined_item

// What a script prints when it fails.
type Wording = List<Part> where it.size <= 4

fn message_for(wording: Wording, item: Str) -> Text {
  words: List<Text> = wording.map(part => match part {
    :word(at) => copy vocabulary[at]
    :item => "{item}"
    :quoted_item => "'{item}':"
    :joined_item => "key:{item}"
  })

  words.join(" ")
}

// Returns the groups of a job in which each item has failed with its message.
fn grouped(failures: [(Text, Text)]) -> List<List<Text>> {
  var job = Ledger.new()
  expect job.apply(:listed(failures.map(((item, _)) => copy item)))
  for (item, message) in failures {
    expect job.apply(:started(item, Clock.now(), false))
    expect job.apply(:ended(item, Ending { at: Clock.now(), exit: :code(1), message }, false))
  }

  groups(job).map(group => copy group.items)
}

test "items that fail with one wording make one group, whatever they're called" (
  wording: Wording,
  names: List<Word>,
) {
  items = Set.of(names).map(at => copy vocabulary[at])
  failures = items.map(item => (copy item, message_for(wording, item)))
  failures_and_other = failures + [("other", "disk full")]
  expect grouped(failures_and_other)
    == if items.is_empty() { [["other"]] } else { [items, ["other"]] }
}

test "error codes tell failures apart, even where they're items too" {
  expect grouped([("404", "HTTP 404"), ("503", "HTTP 503"), ("1", "HTTP 404"), ("2", "HTTP 503")])
    == [["404", "1"], ["503", "2"]]
}

// The ways in which a script might print a service's answer.
table Format  | start: Str         | quote: Str | colon: Str | comma: Str | end: Str {
  json        | `{`                | `"`        | ":"        | ","        | `}`
  nested      | `{"error":{"a":[{` | `"`        | ":"        | ","        | `}]}}`
  python      | `Failed: {`        | "'"        | ": "       | ", "       | `}`
  quoted_json | `got '{`           | `"`        | ":"        | ","        | `}' back`
  logfmt      | "failed "          | `"`        | "="        | " "        | ""
  call        | "Failed("          | "'"        | "="        | ","        | ")."
  query       | "failed?"          | `"`        | "="        | "&"        | ""
}

type TellingName = code | detail | errno | error | http | message | msg | reason | status
type OtherName = id | user | error_id | zip_code | statuses

// Each of these is a different failure.
type Cause = code_404 | code_503 | code_7 | busy | gone | no_user | no_host | http_404 | http_503

// What varies between failures of one kind.
type Noise =
  | number(Int)
  | fraction(u8)
  | numbers(List<u8>)
  | item
  | words(List<Word>)
  | quoted_field
  | odd_text

// Some of these have to be escaped, and some are in the messages by chance.
const item_names: List<Text> = [
  "ann",
  "My File.txt",
  "o'neil",
  `a"b\c`,
  "x?status=1",
  "404",
  "7",
  "error",
  "status",
]

type ItemName = Int where 0 <= it <= 8

data Shape {
  format: Format,
  name: TellingName,
  is_upper: Bool,
  before: OtherName,
  after: OtherName,
}

data Failure { cause: Cause, before: Noise, after: Noise, inside: u8, quotes_code: Bool }

fn Format.quoted(self, text: Str) -> Text {
  "{@quote}{text.replace(`\`, `\\`).replace(@quote, `\` + @quote)}{@quote}"
}

fn Format.field(self, name: Str, value: Str) -> Text {
  if @colon == "=" { "{name}={value}" } else { "{@quoted(name)}{@colon}{value}" }
}

fn Format.noise(self, noise: Noise, item: Str) -> Text {
  match noise {
    :number(number) => "{number}"
    :fraction(number) => "0.{number}e-3"
    :numbers(numbers) => "[{numbers.map(number => "{number}").join(", ")}]"
    :item => @quoted(item)
    :words(words) => @quoted(words.map(at => copy vocabulary[at]).join(" "))
    :quoted_field => @quoted(`status=500 {"error":"no"}`)
    :odd_text => @quoted(`a" b}, \`)
  }
}

fn Shape.message(self, failure: Failure, item: Str) -> Text {
  code_quote = if failure.quotes_code { @format.quote } else { "" }
  inner = vocabulary[Int(failure.inside) % vocabulary.size]
  value: Text = match failure.cause {
    :code_404 | :code_503 | :code_7 =>
      "{code_quote}{failure.cause.name.trim_prefix("code_")}{code_quote}"
    :busy | :gone => @format.quoted(failure.cause.name)
    :no_user => @format.quoted("no user {item} after {failure.inside} tries")
    :no_host => @format.quoted("no host \"{inner} {inner}\" at /{inner}")
    :http_404 | :http_503 => @format.quoted("HTTP {failure.cause.name.trim_prefix("http_")}")
  }

  fields = [
    @format.field(@before.name, @format.noise(failure.before, item)),
    @format.field(if @is_upper { @name.name.upper_ascii() } else { "{@name.name}" }, value),
    @format.field(@after.name, @format.noise(failure.after, item)),
  ]

  "{@format.start}{fields.join(@format.comma)}{@format.end}"
}

test "failures with fields are in one group if, and only if, they have one cause" (
  shape: Shape,
  failures: List<(ItemName, Failure)>,
) {
  by_item = Map.of(failures, ((at, failure)) => (copy item_names[at], copy failure))
  found = grouped(by_item.map((item, failure) => (copy item, shape.message(failure, item))))
  for _, failure in by_item {
    expect found.has(by_item.filter_map((other, its) => if its.cause == failure.cause {
      other
    } else {
      none
    }))
  }
}

test "the item's mentions in other fields don't keep it from its group" {
  message = `{"error":"no data for ITEM","a":"ITEM","b":"ITEM","c":"ITEM"}`
  failures: List<(Text, Text)> = ["de", "no"].map(item => ("{item}", message.replace("ITEM", item)))
  expect grouped(failures) == [["de", "no"]]
}

test "an id that happens to be all digits stays with the other ids" {
  expect grouped([("a1f3", `msg="no key:a1f3"`), ("2048", `msg="no key:2048"`)])
    == [["a1f3", "2048"]]
}

table Quotes | opening: Str | closing: Str {
  bare       | ""           | ""
  single     | "'"          | "'"
  double     | `"`          | `"`
  curly      | "‘"          | "’"
  two_curly  | "“"          | "”"
  german     | "„"          | "“"
  french     | "«\u{A0}"    | "\u{A0}»"
  old_gnu    | "`"          | "'"
}

// Each is a different cause. The quotes go at < and >, and [ ] is a field's text.
const causes: List<Text> = [
  "cat: <ITEM>: No such file",
  "cat: <ITEM>: Permission denied",
  "cat: <ITEM>: 404 from server",
  "cat: <data/ITEM>: Is a directory",
  "cannot move <ITEM> to <ITEM.bak>",
  "<ITEM> is gone",
  "no user <ITEM>",
  "no user ‘root’",
  "no user ‘admin’",
  "no user 'root'",
  "KeyError(<ITEM>)",
  `{"error":[no user <ITEM>],"id":7}`,
  `{"error":[no group <ITEM>],"id":7}`,
  "msg=[cannot open <in/ITEM>] took=3s",
]

const awkward_items: List<Text> = [
  "ann",
  "bo",
  "Ann Lee",
  "O'Brien",
  `say "hi" now`,
  "17",
  "404",
  "a.txt",
  "José",
  `a\b`,
]

type CauseNumber = Int where 0 <= it <= 13
type AwkwardItem = Int where 0 <= it <= 9
data Quoted { cause: CauseNumber, quotes: Quotes }

fn Quoted.message(self, item: Str) -> Text {
  text =
    causes[@cause].replace("<", @quotes.opening).replace(">", @quotes.closing).replace("ITEM", item)
  (before, some(rest)) = text.cut('[') else return text
  (inside, after) = rest.cut(']')
  "{before}{Format.json.quoted(inside)}{after else ""}"
}

// Where all of the items are in single quotes, nothing tells them from other quoted text.
fn may_be_joined(failures: Map<Text, Quoted>) -> Bool {
  failures.all((_, it) => causes[it.cause] != "no user <ITEM>" or it.quotes is :single)
}

fn check_quoted(failures: [(AwkwardItem, Quoted)]) {
  by_item = Map.of(failures, ((at, failure)) => (copy awkward_items[at], failure))
  cause_of = Map.of(
    by_item.keys(),
    item => (
      copy item,
      {
        cause = copy causes[(by_item.get(item) else panic("it's a key")).cause]
        if cause == "no user 'root'" and may_be_joined(by_item) { "no user <ITEM>" } else { cause }
      },
    ),
  )

  found = grouped(by_item.map((item, failure) => (copy item, failure.message(item))))
  for _, cause in cause_of {
    expect found.has(cause_of.filter_map((other, its) => if its == cause { other } else { none }))
  }
}

test "however their items are quoted, failures are in one group if, and only if, they have one cause" (
  failures: List<(AwkwardItem, Quoted)>,
) {
  check_quoted(failures)
}

test "each cause makes one group, with every item quoted in each way" {
  cause = each(0..=13)
  shift = each(0..Quotes.all.size)
  check_quoted(
    List.filled_by(
      awkward_items.size,
      at => (AwkwardItem(at), Quoted { cause, quotes: Quotes.all[(at + shift) % Quotes.all.size] }),
    )
  )
}

test "a path to the item doesn't hide the cause that's in the same list" {
  wording = each(`{"detail": ["CAUSE", "in/ITEM"]}`, `{"detail": [ "in/ITEM", "CAUSE" ]}`)
  failures: List<(Text, Text)> = [("ann", "busy"), ("bo", "gone")].map(
    ((item, cause)) => ("{item}", wording.replace("ITEM", item).replace("CAUSE", cause))
  )
  expect grouped(failures) == [["ann"], ["bo"]]
}
