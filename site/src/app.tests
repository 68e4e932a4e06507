import test_tabs { css, open_tab }

with test_tabs

test "the wall has six bays of thirty boxes, each under its price" {
  tab = open_tab("/")
  expect tab.count(css(".shelved .carton")) == 180
  expect tab.count(css(".shelved .carton.style-boots")) == 30
  expect tab.texts(css(".style-boots .sign-words")) == ["Boots $60"]
}
