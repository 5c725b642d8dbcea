import test_tabs { open_tab }
import ./helpers { text_of }

with test_tabs

test "the footnote says that average waits cover an hour" {
  expect text_of(open_tab("/"), "#model").contains("Average waits cover an hour of the period")
}

test "the footnote says how Full retiming chooses its cycle" {
  expect text_of(open_tab("/"), "#model")
    .contains("until each green could pass a tenth more cars than the busier direction sends")
}
