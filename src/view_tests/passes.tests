// What the twin gets of the cells that the pen only passed over.
import ../land { Ground }
import ./game { Game, position, table_shown }

// A cut-off road down column 15 in 1800. It's then 1801, with the cursor on 15,13.
const side_road = "KHrJJrKn"

test "the twin gets the whole of a street that crossed the chosen road" {
  var game = Game(), other = Game()
  expect table_shown(game.press("{side_road}Lrh\rHHdd[w"))[1] == "Population 112 76 +36"
  other.press("nrh\rHHdd")
  expect game.twin_town() == other.town()
  expect game.press("wt").contains("Population 76 = 111 arrived - 35 left")
  expect game.go_to(position(15, 13)).contains(" Road")
  expect game.go_to(position(9, 13)).contains("11 min on foot from the landing")
}

test "a footpath that crossed the chosen road is a footpath there in the twin" {
  var game = Game()
  game.press("HrrnLfh\rHHdd[7")
  expect game.ground_at(15, 13) == :road and game.twin_street(15, 15) == [:footpath]
  expect game.reading_at(9, 13) == "1" and game.press("").contains("21 min on foot")
  expect game.press("t").contains("22 min on foot")
}

test "the eraser takes up in the twin what the chosen works had taken up in her town" {
  var game = Game()
  expect game.press("rHrnlxxnhxll[t").contains("Without the works of 1801")
  expect game.twin_street(15, 18) == [:field, :field, :field, :road]
}

test "a pass keeps its pen, so only a bridge's pen gives the twin the chosen bridge" {
  (pen, street) = each(
    ("r", [Ground.river, :river, :river, :road, :road]),
    ("b", [Ground.bridge, :bridge, :bridge, :field, :field]),
  )
  var game = Game()
  expect game.press("bLn{pen}hhhhhhh[t").contains("Without the works of 1800")
  expect game.twin_street(21, 25) == street
}

test "a pass belongs to its year's works, whether it comes before their first stroke or after" {
  (keys, street) =
    each(("rh[t", [Ground.road, :road, :field]), ("lrr[hrrt", [Ground.field, :road, :road]))
  var game = Game()
  expect game.press("{side_road}{keys}").contains("Without the works of 1800")
  expect game.twin_street(14, 16) == street
}

test "a road that's retraced counts only in a year that has strokes" {
  var game = Game(), other = Game()
  screen = game.press("rHrnrLn]t")
  expect screen.contains("Without the works of 1800")
  expect screen.contains("Population 6 = 6 arrived - 0 left")
  expect game.twin_town().land == Game().town().land

  expect other.press("rHrnrLrKKHrrn[t").contains("Without the works of 1800")
  expect other.twin_street(15, 19).all(ground => ground is :road)
}

test "a pen that's stopped by a tenant leaves nothing for the twin" {
  var game = Game()
  expect game.press("rHrnKKrrJJLhjr").contains("is in the way")
  game.press("[t")
  expect game.twin_town().land.grounds[position(19, 14)] == :field
}

test "u takes back the passes since the latest stroke, and leaves the earlier ones" {
  (keys, street) = each(
    ("u[t", [Ground.field, :road, :road, :road]),
    ("uu[t", [Ground.field, :field, :field, :road]),
    ("uuut", [Ground.field, :field, :field, :field]),
  )
  var game = Game()
  expect game.press("{side_road}llrhhh{keys}").contains("Without the works of 1800")
  expect game.twin_street(14, 17) == street
}

test "a pass that outlasts its year's only stroke counts again with the next" {
  var game = Game()
  game.press("{side_road}rhu")
  expect game.twin_street(14, 15) == [:field, :field]
  game.press("KKrr[t")
  expect game.twin_street(14, 15) == [:field, :road]
}
