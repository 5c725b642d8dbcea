import test_tabs { css, open_tab }

test "the page has its headline" with test_tabs {
  expect open_tab("/").texts(css("h1")) == ["Time to Cross"]
}
