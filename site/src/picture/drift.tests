// whole_picture.tests has the judge look at Apart for many more maps.
import ../map/scenes { Scene }
import ../map/town { Town }
import ../map/towns { keep_some }
import ../rules/mosaic { cut_up, rounds_possible }
import ../rules/samples { line_at }
import ./assembly { picture_of }

test "whichever cuts are kept, a scene drifts apart at three quarters of its size or more" (
  scene: Scene,
  picks: u32,
) {
  var map = scene.town()
  keep_some(edit map, picks)
  for rounds in 1..=rounds_possible(map.crowd.size()) {
    shards = cut_up(map.crowd, rounds, kept: map.kept).shards
    places = drifted(shards)
    expect places.all(place => place.scale == places[0].scale) and places[0].scale >= 0.75
    picture_of(shards, places).expect_roomy(places[0].scale)
  }
}

test "an empty map comes apart, even if its kept cut misses the glass" {
  var map = Town()
  map.keep(1, line_at(each(0, 500), -500, 500, 500))
  shards = cut_up(map.crowd, 1, kept: map.kept).shards
  picture_of(shards, drifted(shards)).expect_roomy(drifted(shards)[0].scale)
}
