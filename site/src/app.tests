import test_tabs { css, open_tab }

with test_tabs

test "a garden is drawn with its hoops numbered and its balls in place" {
  tab = open_tab("/")
  expect tab.texts(css("[aria-label=Vicarage] .hoop-number")) == ["1", "2", "3"]
  expect tab.attribute(css("[aria-label=Vicarage] .ball.red"), "transform")
    == "translate(130.0 385.0)"
}
