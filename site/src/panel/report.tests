import test_tabs { wait }
import ../helpers { open_after, read_all }

with test_tabs

test "the roll call adds up, and names every bird that didn't arrive" {
  tab = open_after(11)
  expect read_all(tab, ".roll span") == ["10 set out", "5 arrived", "2 stayed behind", "3 died"]
  expect read_all(tab, ".report li") == [
    "Dash fell to a bobcat on dry ground at Hollow Fen.",
    "Otis and Uma gave up the journey, and stayed at Lark Mere.",
    "Quill died of hunger after leaving Gallows Slough.",
    "Tove died of hunger after leaving Lark Mere.",
  ]
}

test "a journey's outcome isn't given away while the birds are in the air" {
  tab = open_after(7)
  tab.click("Watch them fly north")
  wait(2s)
  expect read_all(tab, ".roll i") == ["Autumn, year 4"]
  wait(15s)
  expect read_all(tab, ".roll i") == ["Spring, year 5"]
  expect read_all(tab, ".report li") == [
    "Strayed on the way: Milo to Cattail Mere and Otis to Sedge Pools then Cattail Mere.",
    "Quill, Rue and Sol hatched this summer.",
    "Hollow Fen is now dry, Moon Mere is now dry and Copper Pools is now dry.",
  ]
}
