import test_tabs { css, open_tab }

with test_tabs

test "the drawing has a window for every home" {
  tab = open_tab("/")
  expect tab.count(css(".window")) == 104
}

test "the chain's households are lit once each, along their stack" {
  tab = open_tab("/")
  expect tab.texts(css(".window.lit .door")).join(" ")
    == "104 207 406 504 703 808 1007 1206 1303 1406"
  expect tab.texts(css(".marked .door")) == ["703"]
  expect tab.texts(css(".window .repeats")) == ["2", "2"]
  expect tab.texts(css(".window:has(.came-back) .door")).join(" ") == "104 207 406 703 808 1007"
  expect tab.texts(css(".pipes.shared text")) == ["B"]
  expect tab.count(css(".face.shared")) == 0
}

test "the lights and lines follow the narrowing" {
  tab = open_tab("/")
  tab.type("Span of days", "3")
  expect tab.texts(css(".window.lit .door")) == ["504", "703", "1007"]
  expect tab.count(css(".link.route-drain .core")) == 2
  tab.click("Shared drain")
  expect tab.texts(css(".window.lit .door")) == ["703"]
  expect tab.count(css(".link .core")) == 0 and tab.count(css(".pipes.shared")) == 0
}
