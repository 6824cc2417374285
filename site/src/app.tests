import test_tabs { css, open_tab, wait }

test "the eyepiece shows dark blue water" with test_tabs {
  tab = open_tab("/")
  wait(1s)
  water = tab.color_at(css("canvas"), 360, 100)
  expect water.a == 255 and water.r < water.b < 60
}
