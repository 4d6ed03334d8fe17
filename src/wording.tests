import ./dependencies { Extra }

// Each name differs, so that two which change places are noticed.
test refusal {
  :not_open("pump")             => "no transaction called pump is open"
  :already_open("pump")         => "a transaction called pump is already open"
  :not_owner("pump", "ann")     => "pump belongs to ann"
  :locked("log", "pump", "ann") => "log is locked by pump, which belongs to ann"
  :no_such_edit("pump", 9)      => "pump has no edit @9"
  :standing_read("pump", "log") => "pump has read log for its next edit, so release the read first"
  :joins_itself                 => "a transaction can't be joined to itself"
}

test "a suggestion gives the reason for each extra edit" {
  links = [
    Link { later: 7, earlier: 1, document: "isolation", cause: :read_its_text },
    Link { later: 7, earlier: 2, document: "permit", cause: :overwrote_it },
    Link { later: 7, earlier: 3, document: "permit", cause: :replaced_what_it_read },
  ]
  expect refusal(:needs_extras(links.map(link => Extra { number: link.earlier, link }))) == """
    @1 @2 @3 must go with this part
      @7 read isolation as @1 left it
      @7 changed permit after @2 changed it
      @7 changed permit after @3 read it
    """
}

test "a text can't break its line or drive the terminal" {
  text = "a{each("\n", "\r", "\u{1b}", "\u{7f}", "\u{85}", "\u{9b}", "\u{2028}", "\u{202e}")}b"
  expect not quoted(text).contains(text)
}

expect numbers([10, 9, 2]) == "@2 @9 @10"

test "a quoted text is safe to print, and reads back as it was" (text: Text) {
  expect_faithful(text)
}

test "every character is quoted safely, and reads back as it was" {
  for code in 0..=0x10ffff {
    if Char.of(u32(code)) is some(c) { expect_faithful("{c}") }
  }
}

fn expect_faithful(text: Str) {
  shown = quoted(text)
  expect shown.chars.all(c => not c.is_unsafe_to_print())
  expect json.decode<Text>(shown) == text
}
