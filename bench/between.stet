// Times `pose_between` on the generated figure. Its speed rests on a loop's being vector code,
// which a small edit can undo, so run this before and after any change to ../between.stet.

import skinning { Skeleton, Transform }
import extra/space { Quat }
import ./figure { Figure }
import ./measure { median_ms }

const frame_count = 100

fn main() {
  figure = Figure()
  (skeleton, first) = (Skeleton(figure.bones()), figure.pose(0))
  report("ordinary keys", skeleton, first, figure.pose(50))

  half_turn = Quat { parts: [F32(1), 0.0, 0.0, 0.0] }
  twisted = first.map(key => Transform { ..key, turn: key.turn.times(half_turn) })
  report("keys half a turn apart", skeleton, first, twisted)
}

fn report(title: Str, skeleton: Skeleton, first: [Transform], second: [Transform]) {
  // This adds up a sample of the results, so that two builds can be compared.
  var checksum = 0.0
  ms = median_ms(501, _ => {
    for frame in 1..=frame_count {
      pose = skeleton.pose_between(first, second, F32(frame) / F32(frame_count + 1))
      checksum += F64(pose[frame % pose.size].turn.parts[0])
    }
  })

  ns = ms * 1e6 / F64(frame_count * first.size)
  Console.print("{title}: {ns.to_fixed(1)} ns a bone, checksum {checksum}")
}
