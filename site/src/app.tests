import test_tabs { css, open_tab }

with test_tabs

test "the address chooses the island" {
  tab = open_tab("/?island=7")
  expect tab.is_visible("Chart No. 7 · Isle of Kinken")
  shore = tab.attribute(css(".land"), "points")
  expect open_tab("/?island=7").attribute(css(".land"), "points") == shore
  expect open_tab("/?island=8").attribute(css(".land"), "points") != shore
}

test "an address that names no island is given one" {
  address = each("/", "/?island=0", "/?island=1000", "/?island=skye")
  tab = open_tab(address)
  expect tab.address() != address
  (_, some(number)) = tab.address().cut('=') else panic("the address has no island")
  expect tab.has_text(css("header p"), "Chart No. {number} ·")
}
