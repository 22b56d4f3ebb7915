import test_tabs { css, open_tab, wait }

with test_tabs

test "the stairs are carpeted" {
  tab = open_tab("/")
  wait(50ms)
  backdrop = css("canvas[aria-hidden]")
  scale = tab.bounding_box(backdrop).width / 1050.0

  // The first landing's floor is at the top of row 6.
  carpet = tab.color_at(backdrop, 50.0 * scale, 333.0 * scale)
  expect (carpet.r, carpet.g, carpet.b) == (0x97, 0x28, 0x3c)
}
