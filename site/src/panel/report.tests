import test_tabs { becomes_true, css, wait }
import ../helpers { open_after, open_game, read_all }
import ../map_17 { copper_pools, led_game, place_named, sorrel_flats, thistle_oak }
import ../rules/game { Move }
import ../rules/players { moves_for }

with test_tabs

test "the roll call adds up, and names every bird that didn't arrive" {
  tab = open_game(moves_for(53, journeys: 9, tend: false), seed: 53)
  expect read_all(tab, ".roll span") == ["18 set out", "7 arrived", "1 stayed behind", "10 died"]
  expect read_all(tab, ".report li") == [
    "Finn, Iris, Sol and Uma died of hunger after leaving Badger Slough.",
    "Juno and Lumi died of hunger after leaving Rush Flats.",
    "Kit, Quill and Tove died of hunger after leaving Kettle Butte.",
    "Nell gave up the journey, and stayed at Willow Pools.",
    "Rue fell to a bobcat on dry ground at Rush Flats.",
    "Effie and Hugo died of old age over the winter.",
    "Badger Slough is now thin and Tinker's Bog is now fair.",
  ]
}

test "those that died in the storm are told apart from those that starved on the same leg" {
  tab = open_game(moves_for(1, journeys: 9, tend: false), seed: 1)
  expect read_all(tab, ".roll span") == ["15 set out", "8 arrived", "2 stayed behind", "5 died"]
  expect read_all(tab, ".report li.danger") == [
    "Greta, Milo and Sol died in the storm after leaving Sedge Fen.",
    "Iris and Nell gave up the journey, and stayed at Sedge Fen.",
    "Lumi and Pip died of hunger after leaving Sedge Fen.",
  ]
}

test "a journey's outcome isn't given away while the birds are in the air" {
  tab = open_after(7, tend: true)
  tab.click("Watch them fly north")
  wait(2s)
  expect read_all(tab, ".roll i") == ["Autumn, year 4"]
  wait(15s)
  expect read_all(tab, ".roll i") == ["Spring, year 5"]
  expect read_all(tab, ".report li") == [
    "Strayed on the way: Otis to Teal Fen then Elk Flats.",
    "Sol, Tove, Uma, Vesper, Wynn, Xan, Yara, Zeph, Arlo, Bea and Cosmo hatched this summer.",
    "Lark Mere is now dry.",
  ]
}

// Quill had the energy for the flock's leg to Gallows Slough.
test "a bird that starves while straying is named as a stray, and the atlas has no stop there" {
  set_time_limit(120s)
  tab = open_game(
    led_game + [
      :migrate,
      :restore(copper_pools),
      :migrate,
      :migrate,
      :call(thistle_oak),
      :migrate,
      :migrate,
      :restore(sorrel_flats),
    ]
  )

  expect read_all(tab, ".journal h2, .hunger-warning") == ["Autumn, year 4"]
  for control in ["Watch them fly south", "Skip"] { tab.click(control) }
  for section in ["Journal", "Atlas"] {
    tab.click(section)
    expect read_all(tab, ".roll span") == ["15 set out", "14 arrived", "1 died"]
    expect read_all(tab, ".report li")[..2] == [
      "Quill died of hunger after leaving Teal Fen.",
      "Strayed on the way: Quill toward Rush Bog.",
    ]
  }

  stops = read_all(tab, ".weave li:has(.current.visited) span")
  expect stops.has("Teal Fen") and not stops.has("Rush Bog")
}

test "a bird that gives up while straying is named with the strays that got there" {
  set_time_limit(120s)
  led = [
    "Snipe Fen", "Snipe Fen", "Snipe Fen", "Rush Mill", "Rush Mill", "Snipe Fen", "Badger Fen",
    "Kettle Church", "Pilgrim Flats", "Lark Mere", "Willow Oak", "Tinker's Fen", "Bishop's Oak",
    "Copper Flats", "Winter Bay",
  ]

  var moves = led.map(name => Move.fly_to(place_named(name, 83)))
  for name in ["Pilgrim Flats", "Snipe Fen", "Pilgrim Flats", "Badger Fen", "Badger Fen"] {
    moves.extend([:restore(place_named(name, 83)), :migrate])
  }

  tab = open_game(moves, seed: 83)
  expect read_all(tab, ".roll i") == ["Spring, year 4"]
  expect read_all(tab, ".report li")[..2] == [
    "Juno gave up the journey, and stayed at Lark Mere.",
    "Strayed on the way: Iris to Fiddler's Bog, Juno toward Mallow Bog and Kit to Fiddler's Bog.",
  ]
}

test "a stray that gives up is named with each marsh that it reached, and the one that it didn't" {
  set_time_limit(120s)
  led = [
    "Copper Fen", "Copper Fen", "Copper Fen", "Bittern Mill", "Bittern Mill", "Bittern Mill",
    "Drover's Mere", "Amber Bog", "Alder Pools", "Kettle Bog", "Lone Flats", "Fox Mill",
    "Salt Slough", "Cinder Pools", "Elk Flats", "Heron Fen", "Winter Bay",
  ]

  tab = open_game(led.map(name => Move.fly_to(place_named(name, 114))), seed: 114)
  tab.click("Watch them fly north")
  wait(15s)
  expect read_all(tab, ".roll span") == ["8 set out", "7 arrived", "1 stayed behind"]
  expect read_all(tab, ".report li")[..2] == [
    "Finn gave up the journey, and stayed at Rush Flats.",
    "Strayed on the way: Cleo to Hollow Pools and Finn to Crow Slough then Rush Flats then toward Badger Mere.",
  ]
}

test "the first report names the chicks that rode in the van" {
  expect read_all(open_after(1), ".report li") == [
    "Bram, Cleo, Dash, Effie, Greta and Hugo rode part of the way in the van.",
    "Moon Mere is now thin, Gallows Slough is now rich and Sedge Pools is now thin.",
  ]
}

test "each bird that the report counts as lost leaves the sky, and a feather behind" {
  tab = open_after(8)
  tab.click("Watch them fly south")
  expect tab.count(css(".sky .bird")) == 15
  expect becomes_true(15s, () => tab.count(css(".feather")) == 5)
  expect tab.count(css(".sky .bird")) == 10
  wait(15s)
  expect read_all(tab, ".roll span") == ["15 set out", "10 arrived", "5 died"]
}
