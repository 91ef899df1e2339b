import test_tabs { css }
import ../helpers { open_after, read_all }

test "the picture and the count have the eight that arrived and their five chicks" with test_tabs {
  tab = open_after(4)
  expect read_all(tab, ".roll span")[1] == "8 arrived"
  expect tab.has_text(css(".report"), "Iris, Juno, Kit, Lumi and Milo hatched")
  expect tab.count(css(".roost .figure")) == 13 and tab.count(css(".roost .chick")) == 5
  expect read_all(tab, ".standing") == ["Year 3 of 10 · 13 cranes"]
}
