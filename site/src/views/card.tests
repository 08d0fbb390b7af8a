import test_tabs { css, open_tab }
import ../playing { await_pack, call }

with test_tabs

test "a call can be reordered and tied on the card, until it's handed in" {
  set_time_limit(120s)
  tab = open_tab("/")
  expect tab.is_visible("How to judge")
  tab.click("Start the race")
  pack = await_pack(tab)
  call(tab, pack)
  expect tab.texts(css(".open-call .name")) == pack
  expect tab.count(css(".tie")) == 2 and tab.count(css(".blanks li")) == 9

  tab.drag(css(".open-call .name", text: pack[2]), css(".judges-card h2"))
  moved = [pack[2], pack[0], pack[1]]
  expect tab.texts(css(".open-call .name")) == moved
  expect tab.texts(css(".lane .place")) == ["2", "3", "1"]

  tab.click("Tie {pack[0]} with the one above")
  expect tab.texts(css(".lane .place")) == ["1", "3", "1"]

  tab.click("Next pack")
  expect tab.texts(css(".handed-in .name")) == moved
  expect tab.texts(css(".handed-in .place")) == ["1", "1", "3"]
  expect tab.count(css(".tie")) == 0
}

test "a pack can be called with the keyboard alone" {
  tab = open_tab("/")
  tab.press("enter")
  pack = await_pack(tab)
  for key in ["tab", "enter", "shift+tab", "enter", "tab", "tab", "enter", "enter"] {
    tab.press(key)
  }

  expect tab.texts(css(".handed-in .name")) == [pack[1], pack[0], pack[2]]
}
