import test_tabs { css, open_tab }

with test_tabs

test "the map shows the whole list, and who is on which word" {
  tab = open_tab("/")
  expect tab.texts(css(".room text")).join(" ") == "BEG PEG BIG PIG PEN TAG BAG BIN PIN TAN BAN PAN"
  expect tab.texts(css(".room.speaker text")) == ["BAN"]
  expect tab.texts(css(".room.manned.pike text")) == ["PIN"]
  expect tab.texts(css(".room.manned.mace text")) == ["BIG"]
}
