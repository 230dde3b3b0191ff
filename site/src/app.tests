import test_tabs { css, open_tab }

test "the page has the game's name" with test_tabs {
  expect open_tab("/").texts(css("h1")) == ["Fool's Gold Lander"]
}
