test "a length is written as the library writes it" (centimeters: u32) {
  for units in [0, 1, Int(centimeters) % 1000, Int(centimeters) % 500_000, 500_000] {
    expect meters(Meters.units(units)) == Word("{Meters.units(units)}")
  }
}

test "pages are written in order, however many there are" {
  count = each(0, 1, 2, 50)
  var written = Page()
  in_turn(count, (at, edit page) => page.extend("{at},"), page => written.extend(page))
  expect written == List.filled_by(count, at => "{at},").join("").into_bytes()
}
