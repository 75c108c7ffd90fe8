import markup
import unicode

test "every name comes back as it went in" (rows: List<(Text, Text)>) {
  longest = "x".repeat(max_simple_size)
  usual: List<(Text, Text)> = [("A1", "Tern"), (longest, longest), ("A2", longest + "x")]
  var names = Names()
  for (mooring, boat) in rows + usual { names.push(mooring, boat) }
  for at, (mooring, boat) in rows + usual {
    expect ("{names.mooring(at)}", "{names.boat(at)}") == (mooring, boat)
  }
}

test "a simple name is as wide as its bytes, and isn't escaped" {
  name = "{Char(u8(each(0..128)))}"
  if not is_simple(name.bytes) { return }
  markup: Html = "<text>{name}</text>"
  expect markup.text() == "<text>{name}</text>" and unicode.display_width(name) == 1
}
