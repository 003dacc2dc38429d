import ./levels { levels }

fn are_alike(some_poses: [Pose], others: [Pose]) -> Bool {
  some_poses.size == others.size and some_poses.all(pose => others.any(other => {
    other.drum == pose.drum
      and camera.project(other.at).distance_to(camera.project(pose.at)) < 0.01
      and camera.project(other.axis).distance_to(camera.project(pose.axis)) < 0.01
  }))
}

test "a move is shown from the court before it to the court after it, above the ground" {
  for level in levels {
    var before = level.ruin.court
    for move in level.solution {
      after = before.after(move)
      expect are_alike(in_flight(after, Flight { move, progress: 0.0 }), at_rest(before))
      expect are_alike(in_flight(after, Flight { move, progress: 1.0 }), at_rest(after))
      for tenth in 1..10 {
        progress = F64(tenth) / 10.0
        shown = in_flight(after, Flight { move, progress })
        expect shown.all(pose => pose.at.z >= 0.0)
        expect are_alike(shown, in_flight(before, Flight {
          move: move.rewound(),
          progress: 1.0 - progress,
        }))
      }

      before = after
    }
  }
}
