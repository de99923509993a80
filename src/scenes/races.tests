// How scenes have two people act at the same moment.
import calls { ExportCall }
import tasks
import server/scenarios { Reply, TestClient }

// Has two people send a call each, and returns their replies in the same order.
//
// A simulation only has time for some of the ways that two calls can overlap, and may never try one
// in which the second gets ahead. So the scene is played with each of them setting off first.
pub fn race(one: (TestClient, ExportCall<()>), other: (TestClient, ExportCall<()>)) -> List<Reply> {
  is_reversed = each(false, true)
  starters = if is_reversed { [other, one] } else { [one, other] }
  replies =
    simulate(only: [], () => tasks.map_index(2, i => starters[i].0.post_call(starters[i].1)))
  if is_reversed { replies.reversed() } else { replies }
}
