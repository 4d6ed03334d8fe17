// Reads a script, whose lines have the form `[try] [OPERATOR:] COMMAND`.
import cli
import shlex
import ./commands { Command, Word }

const byte_order_mark = "\u{feff}"

pub data Line {
  number: Int,
  may_be_refused: Bool,  // It begins with `try`, so a refusal doesn't stop the script.
  operator: Word?,
  command: Command,
}

pub data Mistake { line_number: Int, message: Text }

pub fn parse(source: Str, default_operator: Word?) -> List<Line> {
  var lines = List<Line>()
  for index, marked in source.lines() {
    // Files may have been joined, each with its own mark, which would become part of a name.
    var text: Str = marked
    while text.strip_prefix(byte_order_mark) is some(rest) { text = rest }

    if not text.is_blank() and not text.trim().starts_with("#") {
      lines.push(parse_line(index + 1, text, default_operator))
    }
  }

  lines
}

fn parse_line(line_number: Int, text: Str, default_operator: Word?) -> Line {
  var words = shlex.split(text)
    else fail Mistake { line_number, message: "a quote or an escape is unfinished" }

  // A shell would take `#7` for a comment, but it may be meant as a name. Either guess could lock
  // or commit the wrong documents.
  if shlex.split(text, skip_comments: true) != words {
    message = "a comment needs its own line, and a word that begins with # needs quotes"
    fail Mistake { line_number, message }
  }

  may_be_refused = words.first() == "try"
  if may_be_refused { _ = words.remove(0) }

  var operator: Word? = default_operator
  if words.first()?.strip_suffix(":") is some(name) {
    operator = Word.of("{name}")
      else fail Mistake { line_number, message: "that isn't an operator's name" }
    _ = words.remove(0)
  }

  command = cli.parse<Command>("handover", words.map(word => word[..])) catch e {
    fail Mistake { line_number, message: "{e}" }
  }

  if command is :init | :run {
    fail Mistake { line_number, message: "a script can't use init or run" }
  }

  if command.needs_operator() and operator is none {
    fail Mistake { line_number, message: "this command needs an operator, as in `ann:`" }
  }

  Line { number: line_number, may_be_refused, operator, command }
}

test "a line may have `try` and an operator" {
  expect parse("{byte_order_mark}# day shift\n\ntry ann: set pump order 'seal #2'\r\nsheet", none)
    == [
      Line {
        number: 3,
        may_be_refused: true,
        operator: "ann",
        command: :set("pump", "order", "seal #2"),
      },
      Line { number: 4, may_be_refused: false, operator: none, command: :sheet },
    ]
}

test "a mistake is reported with its line" {
  wrong = each(
    "try",
    "ann:",
    ": sheet",
    "ann: set pump order 'seal",
    "ann: dance",
    "run",
    "init",
    "begin pump",
    "sheet --help",
  )
  expect parse("sheet\n{wrong}", none) fails Mistake { line_number: 2, .. }
}

test "a command that makes a step needs an operator" {
  command = each(
    "read pump log",
    "release pump",
    "set pump log quiet",
    "delete pump log",
    "commit pump",
    "commit-part pump @1",
    "hand-over pump --to bob",
    "split pump @1 --into seal --to bob",
    "join pump fan",
    "drop pump @1",
    "abort pump",
  )
  expect parse(command, "ann").size == 1
  expect parse(command, none) fails Mistake { line_number: 1, .. }
}

expect parse("check pump @1\nget log\nlist\nsheet", none).size == 4

test "a word that begins with # is taken only if it's quoted" {
  command =
    each("read pump log", "commit-part pump @1", "set pump log", "begin", "hand-over pump --to")
  word = each("#", "#7", "#note")
  expect parse("{command}{each(" ", "\t")}{word}", "ann") fails Mistake { line_number: 1, .. }
  expect parse("{command} {each("'{word}'", "\"{word}\"", "\\{word}", "seal{word}")}", "ann").size
    == 1
}

test "scripts mean the same when they're joined" {
  bodies: List<Text> = [
    "",
    "\n",
    "# night\r\n",
    "bob: begin fan\n",
    "try bob: abort fan\n",
    " sheet\n",
  ]
  first = "{each("", byte_order_mark)}{each(bodies)}"
  second = "{each("", byte_order_mark)}{each(bodies)}"
  expect parse(first + second, "ann")
    == parse(first, "ann")
      + parse(second, "ann").map(line => Line { ..line, number: line.number + first.count("\n") })
}
