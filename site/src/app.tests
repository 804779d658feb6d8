import test_tabs { css, open_tab }

test "every pose is drawn with five hands on it" with test_tabs {
  expect open_tab("/").count(css("svg[role=img] use")) == 18 * 6
}
