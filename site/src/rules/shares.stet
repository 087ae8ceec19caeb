// Sharing out one kind of dot after a cut, including those that are on the line.
import ./plane { Cut, Dot, Side }

pub data Shares { behind: List<Dot>, ahead: List<Dot> }

// If there's an odd number of dots, the `spare_side` gets one more.
pub fn share_out(dots: [Dot], cut: Cut, spare_side: Side) -> Shares {
  proved require cut.halves(dots)
  claim never panics
  claim is_permutation(result.behind + result.ahead, dots)
  claim result.behind.size + result.ahead.size == dots.size
  claim result.behind.size == (dots.size + Int(spare_side == :behind)) / 2
  claim every dot in result.behind { cut.side_of(dot) != :ahead }
  claim every dot in result.ahead { cut.side_of(dot) != :behind }

  behind = dots.filter(dot => cut.facing.height(dot) < cut.level)
  ahead = dots.filter(dot => cut.facing.height(dot) > cut.level)
  on_line = dots.filter(dot => cut.facing.height(dot) == cut.level)
  prove 2 * behind.size <= dots.size and 2 * ahead.size <= dots.size
  prove behind.size + on_line.size + ahead.size == dots.size
  lacking = (dots.size + Int(spare_side == :behind)) / 2 - behind.size
  prove 0 <= lacking <= on_line.size
  Shares { behind: behind + on_line[..lacking], ahead: on_line[lacking..] + ahead }
}
