// Her energy's account as a sum that a child could check, in whole hands.
import ./rider { Rider }
import ./valley

const hand = valley.hand * rider.unit

pub data Sum { start: Int, pushed: Int, adjusted: Int, lost: Int, reach: Int }

fn in_hands(energy: Int) -> Int { (energy + hand / 2).floor_div(hand) }

spec fn is_close(hands: Int, energy: Int) -> Bool { (hands * hand - energy).abs() < hand }

// It's the running totals that are rounded, and not the parts, so the sum always comes out.
pub fn sum_for(child: Rider) -> Sum {
  claim result.start + result.pushed + result.adjusted - result.lost == result.reach
  claim is_close(result.start, child.start) and is_close(result.reach, child.motion.energy())
  claim is_close(result.pushed, child.pushed) and is_close(result.adjusted, child.adjusted)
  claim is_close(result.lost, child.lost)

  start = in_hands(child.start)
  with_pushes = in_hands(child.start + child.pushed)
  with_adjustments = in_hands(child.start + child.pushed + child.adjusted)
  reach = in_hands(child.motion.energy())
  Sum {
    start,
    pushed: with_pushes - start,
    adjusted: with_adjustments - with_pushes,
    lost: with_adjustments - reach,
    reach,
  }
}
