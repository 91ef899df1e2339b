import ./journey { first_autumn }
import ./land { coast, nest }
import ./samples { fen, mill, pan, small_land }

test "threads show which stops were dropped, kept and found" {
  (yours, theirs) = ([nest, mill, fen, coast], [coast, fen, pan, nest])
  led = Journey(first_autumn, none, yours, yours, [])
  later = Journey(first_autumn.next(), none, theirs, theirs, [])
  expect inherited(later, led) == [fen]
  expect threads([led, later], small_land()) == [
    Thread { place: mill, is_yours: true, visits: [true, false] },
    Thread { place: pan, is_yours: false, visits: [false, true] },
    Thread { place: fen, is_yours: true, visits: [true, true] },
  ]
}
