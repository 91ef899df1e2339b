import test_tabs { becomes_true, css, wait }
import ../helpers { open_after, open_game, read_all }
import ../rules/players { moves_for }

with test_tabs

test "the roll call adds up, and names every bird that didn't arrive" {
  tab = open_game(moves_for(53, journeys: 9, tend: false), seed: 53)
  expect read_all(tab, ".roll span") == ["18 set out", "7 arrived", "1 stayed behind", "10 died"]
  expect read_all(tab, ".report li") == [
    "Finn, Iris, Sol and Uma died of hunger after leaving Badger Slough.",
    "Juno and Lumi died of hunger after leaving Rush Flats.",
    "Kit, Quill and Tove died of hunger after leaving Kettle Butte.",
    "Nell gave up the journey, and stayed at Willow Pools.",
    "Rue fell to a bobcat on dry ground at Rush Flats.",
    "Effie and Hugo died of old age over the winter.",
    "Badger Slough is now thin and Tinker's Bog is now fair.",
  ]
}

test "those that died in the storm are told apart from those that starved on the same leg" {
  tab = open_game(moves_for(1, journeys: 9, tend: false), seed: 1)
  expect read_all(tab, ".roll span") == ["15 set out", "8 arrived", "2 stayed behind", "5 died"]
  expect read_all(tab, ".report li.danger") == [
    "Greta, Milo and Sol died in the storm after leaving Sedge Fen.",
    "Iris and Nell gave up the journey, and stayed at Sedge Fen.",
    "Lumi and Pip died of hunger after leaving Sedge Fen.",
  ]
}

test "a journey's outcome isn't given away while the birds are in the air" {
  tab = open_after(7, tend: true)
  tab.click("Watch them fly north")
  wait(2s)
  expect read_all(tab, ".roll i") == ["Autumn, year 4"]
  wait(15s)
  expect read_all(tab, ".roll i") == ["Spring, year 5"]
  expect read_all(tab, ".report li") == [
    "Strayed on the way: Otis to Teal Fen then Elk Flats.",
    "Sol, Tove, Uma, Vesper, Wynn, Xan, Yara, Zeph, Arlo, Bea and Cosmo hatched this summer.",
    "Lark Mere is now dry.",
  ]
}

test "the first report names the chicks that rode in the van" {
  expect read_all(open_after(1), ".report li") == [
    "Bram, Cleo, Dash, Effie, Greta and Hugo rode part of the way in the van.",
    "Moon Mere is now thin, Gallows Slough is now rich and Sedge Pools is now thin.",
  ]
}

test "each bird that the report counts as lost leaves the sky, and a feather behind" {
  tab = open_after(8)
  tab.click("Watch them fly south")
  expect tab.count(css(".sky .bird")) == 15
  expect becomes_true(15s, () => tab.count(css(".feather")) == 5)
  expect tab.count(css(".sky .bird")) == 10
  wait(15s)
  expect read_all(tab, ".roll span") == ["15 set out", "10 arrived", "5 died"]
}
