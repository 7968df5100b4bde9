import test_tabs { css, open_tab, wait }

with test_tabs

test "a first visit opens on a finished print" {
  tab = open_tab("/")
  wait(1s)
  expect tab.name_of(css("#print"))
    == "A print of 42 closed paths. Ember 98.785% · Pearl 1.215% · like Earth & Moon"
}
