import test_tabs { becomes_true, css, wait }
import ../helpers { open_after, read_all }

with test_tabs

test "the roll call adds up, and names every bird that didn't arrive" {
  tab = open_after(11)
  expect read_all(tab, ".roll span") == ["10 set out", "5 arrived", "2 stayed behind", "3 died"]
  expect read_all(tab, ".report li") == [
    "Dash fell to a bobcat on dry ground at Hollow Fen.",
    "Otis and Uma gave up the journey, and stayed at Lark Mere.",
    "Quill died of hunger after leaving Gallows Slough.",
    "Tove died of hunger after leaving Lark Mere.",
  ]
}

test "a journey's outcome isn't given away while the birds are in the air" {
  tab = open_after(7)
  tab.click("Watch them fly north")
  wait(2s)
  expect read_all(tab, ".roll i") == ["Autumn, year 4"]
  wait(15s)
  expect read_all(tab, ".roll i") == ["Spring, year 5"]
  expect read_all(tab, ".report li") == [
    "Strayed on the way: Milo to Cattail Mere and Otis to Sedge Pools then Cattail Mere.",
    "Quill, Rue and Sol hatched this summer.",
    "Hollow Fen is now dry, Moon Mere is now dry and Copper Pools is now dry.",
  ]
}

test "the first report names the chicks that rode in the van" {
  expect read_all(open_after(1), ".report li") == [
    "Bram, Cleo, Dash, Effie, Greta and Hugo rode part of the way in the van.",
    "Moon Mere is now thin, Gallows Slough is now rich and Sedge Pools is now thin.",
  ]
}

test "each bird that the report counts as lost leaves the sky, and a feather behind" {
  tab = open_after(8)
  tab.click("Watch them fly south")
  expect tab.count(css(".sky .bird")) == 15
  expect becomes_true(15s, () => tab.count(css(".feather")) == 4)
  expect tab.count(css(".sky .bird")) == 11
  wait(15s)
  expect read_all(tab, ".roll span") == ["15 set out", "11 arrived", "4 died"]
}
