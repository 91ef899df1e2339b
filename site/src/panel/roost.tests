import test_tabs { css }
import ../helpers { open_after, read_all }

test "the picture and the count have the seven that arrived and their four chicks" with test_tabs {
  tab = open_after(4)
  expect read_all(tab, ".roll span")[1] == "7 arrived"
  expect tab.has_text(css(".report"), "Iris, Juno, Kit and Lumi hatched")
  expect tab.count(css(".roost .figure")) == 11 and tab.count(css(".roost .chick")) == 4
  expect read_all(tab, ".standing") == ["Year 3 of 10 · 11 cranes"]
}
