import test_tabs { open_tab }
import ./player { color_at }

with test_tabs

test "the Queen stands on a carpet, in dry slippers" {
  tab = open_tab("/")
  expect color_at(tab, 50, 333, layer: "canvas[aria-hidden]") == "#97283c"
  expect color_at(tab, 130, 327) == "#f4b6d2"
}
