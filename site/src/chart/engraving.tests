import test_tabs { css, open_tab }

with test_tabs

test "each sounding on island 122 is printed apart from every other" {
  boxes = open_tab("/?island=122").bounding_boxes(css(".sounding"))
  expect boxes.size > 40
  for i, box in boxes { expect not boxes[..i].any(other => other.overlaps(box)) }
}
