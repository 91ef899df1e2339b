import ./rules/land { coast, nest }
import ./rules/migration { course }
import ./rules/plan { Change }
import ./rules/samples { veteran }
import ./rules/lettered {
  a, b, c, due_south, e, f, flock_with_scout, g, lettered_land, m, over_b, p,
}
import ./rules/way_round { heed }

// All that the journal says of the storm in autumn, when this is the usual way.
fn said(usual: [PlaceId], birds: [Crane], land: Land, change: Change = :repeat) -> List<Text> {
  plan = heed(over_b, Plan { path: usual, leader: 0, change }, birds, land)
  flown = course(plan, birds, land)
  [response(plan, flown, birds, land), warning(plan, flown, land)].filter_map(line => line)
}

test "the leader isn't said to gain a stop that the storm rules out, or lose one that it needs" {
  retrace = "retrace its last journey where the storm allows"
  (usual, change, aim): (List<PlaceId>, Change, Text) = each(
    ([nest, a, b, c, coast], :repeat, retrace),
    ([nest, a, m, b, c, coast], :add(m, b), retrace),
    ([nest, a, b, c, coast], :cut(e), retrace),
    ([nest, a, m, c, coast], :swap(b, m), "cut the corner at B"),
    ([nest, a, b, c, coast], :swap(e, a), "add a stop at A"),
    ([nest, a, b, c, coast], :swap(g, a), "try A in place of G"),
    ([nest, a, e, f, c, coast], :repeat, "retrace its last journey"),
    ([nest, a, e, b, c, coast], :call(e, 1), "go back to E"),
    ([nest, a, m, b, c, coast], :call(m, 1), "go back to M, but the storm is in the way"),
  )

  land = lettered_land()
  plan = heed(over_b, Plan { path: usual, leader: 0, change }, flock_with_scout([e, f], land), land)
  expect intent(plan, land) == "Ada leads, and means to {aim}."
}

test "spring's journal gives the way round from north to south, or says that there's none" {
  land = lettered_land()
  (northward, finns_places, prospect): (List<PlaceId>, List<PlaceId>, Text) = each(
    ([coast, c, b, a, nest], [f, e], "They know a way round it, by E and F."),
    ([coast, c, b, a, nest], [e], "They know no way round from A to C."),
    ([coast, f, b, e, nest], [f, e], "They know a way round it, straight from E to F."),
  )

  for_spring = Plan { path: northward, leader: 0, change: :repeat }
  birds = flock_with_scout(finns_places, land)
  expect foretelling(over_b, for_spring, birds, land)
    == "A storm will come in autumn, where the map shows it. {prospect}"
}

test "each place on the way round is given with the most experienced bird that remembers it" {
  land = lettered_land()
  birds = [veteran(0, [e, f], land), veteran(1, [f, c, b], land), veteran(2, due_south, land)]
  expect said(due_south, birds, land) == [
    "The storm has come. They'll go round it by E, which Ada remembers, and F, which Bram remembers. They'll skip B because of it.",
  ]
}

test "a way round may have no stops, and a plan may need no way round" {
  land = lettered_land()
  birds = [veteran(0, [nest, e, b, f, coast], land)]
  expect said([nest, e, b, f, coast], birds, land) == [
    "The storm has come. They'll go round it, straight from E to F. They'll skip B because of it.",
  ]
  expect said([nest, e, f, coast], birds, land)
    == ["The storm has come. Their course keeps clear of it."]
}

test "the warning names every leg that touches the storm, and no stop that was only thought of" {
  land = lettered_land()
  expect said(
    [nest, a, p, m, c, coast],
    [veteran(0, [a, p, m, c, coast], land)],
    land,
    change: :add(m, c),
  )
    == [
      "The storm has come.",
      "They know no way round from A to C, and will fly through the storm from A to P and from P to C. Each bird has one chance in three of dying on each of those legs.",
    ]
}

test "there's no warning if a rich marsh will tempt them off the leg that touches the storm" {
  var land = lettered_land()
  for marsh in [e, f] { land.places[marsh].at.x = 310.0 }
  birds = [veteran(0, [nest, a, e, f, c, coast], land)]
  expect said([nest, e, f, coast], birds, land)[1].contains("through the storm from E to F.")
  land.places[p].food = :rich
  expect said([nest, e, f, coast], birds, land)
    == ["The storm has come. Their course keeps clear of it."]
}
