test "a length is written as the library writes it" (centimeters: u32) {
  for units in [0, 1, Int(centimeters) % 1000, Int(centimeters) % 500_000, 500_000] {
    expect meters(Meters.units(units)) == Word("{Meters.units(units)}")
  }
}

test "a count is written as the library writes it" (count: u32) {
  for it in [0, 999, 1000, 1001, Int(count) % 20_000, 5_000_999, 5_001_000, Int(count)] {
    var page = Page()
    page.add_count(it)
    expect page.bytes() == "{it}".bytes
  }
}

test "pages are written in order, however many there are" {
  count = each(0, 1, 2, 50)
  written = in_turn(
    count,
    (at, edit page) => page.add("{at},"),
    List<u8>(),
    (edit all, page) => all.extend(page),
  )
  expect written == List.filled_by(count, at => "{at},").join("").into_bytes()
}

test "pages are written in order, however the cores take turns" {
  simulate(() => {
    written = in_turn(
      20,
      (at, edit page) => page.add("{at},"),
      List<u8>(),
      (edit all, page) => all.extend(page),
    )
    expect written == List.filled_by(20, at => "{at},").join("").into_bytes()
  })
}
