import ./samples { crowd_at, tally }
import ./search { find_cut }

test "a cut between two cats settles square to them, and halfway" {
  crowd = crowd_at([(0, 0), (60, 80)], [])
  cut = settle(crowd, find_cut(crowd, 0).cut)
  expect crowd.cats.all(cat => cut.distance_to(cat).is_near(50.0, 0.01))
}

test "a cut comes off the dots that it needn't touch" {
  crowd = crowd_at([(0, -50), (0, 50)], [(-200, 0), (200, 0)])
  found = find_cut(crowd, 0).cut
  expect tally(found, crowd.cats) == (0, 2, 0)
  expect tally(settle(crowd, found), crowd.cats) == (1, 0, 1)
}

test "a cut that has to pass through two dots stays there" {
  crowd = crowd_at([(-313, 77)], [(402, -119)])
  found = find_cut(crowd, 0).cut
  expect settle(crowd, found) == found
}
