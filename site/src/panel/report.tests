import test_tabs { becomes_true, css, wait }
import ../helpers { open_after, open_game, read_all }
import ../rules/players { moves_for }

with test_tabs

test "the roll call adds up, and names every bird that didn't arrive" {
  tab = open_game(moves_for(36, journeys: 12, tend: false), seed: 36)
  expect read_all(tab, ".roll span") == ["20 set out", "7 arrived", "2 stayed behind", "11 died"]
  expect read_all(tab, ".report li") == [
    "Ada, Cleo, Hugo, Iris, Lumi, Sol, Yara and Zeph died of hunger after leaving Copper Slough.",
    "Greta and Rue gave up the journey, and stayed at Bittern Flats.",
    "Juno fell to a bobcat on dry ground at Copper Slough.",
    "Milo and Nell died of hunger after leaving Bittern Flats.",
    "Bea hatched this summer.",
    "Crow Bog is now fair.",
  ]
}

test "a journey's outcome isn't given away while the birds are in the air" {
  tab = open_after(7, tend: true)
  tab.click("Watch them fly north")
  wait(2s)
  expect read_all(tab, ".roll i") == ["Autumn, year 4"]
  wait(15s)
  expect read_all(tab, ".roll i") == ["Spring, year 5"]
  expect read_all(tab, ".report li") == [
    "Strayed on the way: Otis to Teal Fen then Elk Flats.",
    "Sol, Tove, Uma, Vesper, Wynn, Xan, Yara, Zeph, Arlo, Bea and Cosmo hatched this summer.",
    "Lark Mere is now dry.",
  ]
}

test "the first report names the chicks that rode in the van" {
  expect read_all(open_after(1), ".report li") == [
    "Bram, Cleo, Dash, Effie, Greta and Hugo rode part of the way in the van.",
    "Moon Mere is now thin, Gallows Slough is now rich and Sedge Pools is now thin.",
  ]
}

test "each bird that the report counts as lost leaves the sky, and a feather behind" {
  tab = open_after(8)
  tab.click("Watch them fly south")
  expect tab.count(css(".sky .bird")) == 15
  expect becomes_true(15s, () => tab.count(css(".feather")) == 4)
  expect tab.count(css(".sky .bird")) == 11
  wait(15s)
  expect read_all(tab, ".roll span") == ["15 set out", "11 arrived", "4 died"]
}
