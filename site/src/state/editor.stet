// The map and how often it's cut. All else on the page is worked out from these.
import ../map/scenes { Scene }
import ../rules/mosaic { Rounds, cut_up, rounds_possible }

pub var town = Scene.lopsided.town()

// This is kept when there are too few dots for it, so the cuts come back when the dots do.
var rounds_wanted: Rounds = 1

pub live rounds: Rounds = min(@rounds_wanted, rounds_possible(@town.crowd.size()))
pub live can_cut = @rounds < rounds_possible(@town.crowd.size())
pub live window = cut_up(@town.crowd, @rounds)

pub fn cut_again() {
  if @can_cut { @rounds_wanted = @rounds + 1 }
}

pub fn mend() {
  if @rounds > 1 { @rounds_wanted = @rounds - 1 }
}
