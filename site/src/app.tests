import test_tabs { css, open_tab }

with test_tabs

test "a first visit opens on the sample troupe" {
  tab = open_tab("/")
  expect tab.texts(css(".poster h2")) == ["Fractions"]
}

test "an unknown address leads back to the plan" {
  tab = open_tab("/nowhere")
  tab.click("Back to the plan")
  expect tab.is_visible("Tomorrow's bill")
}
