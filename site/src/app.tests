import test_tabs { css, open_tab }

with test_tabs

test "the page draws the first desert's rocks" {
  expect open_tab("/").count(css(".rock")) == puzzle.generate(1).desert.rocks.size
}
