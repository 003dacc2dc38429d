import ./draft { Draft }
import ./grid { Direction }
import ./helpers { design_of }
import ./levels { levels }
import ./quake

fn are_alike(some_poses: [Pose], others: [Pose]) -> Bool {
  some_poses.size == others.size and some_poses.all(pose => others.any(other => {
    other.drum == pose.drum
      and camera.project(other.at).distance_to(camera.project(pose.at)) < 0.01
      and camera.project(other.axis).distance_to(camera.project(pose.axis)) < 0.01
  }))
}

test "a move is shown from the court before it to the court after it, above the ground" {
  for level in levels {
    var before = level.ruin.court
    for move in level.solution {
      after = before.after(move)
      expect are_alike(in_flight(after, Flight { move, progress: 0.0 }), at_rest(before))
      expect are_alike(in_flight(after, Flight { move, progress: 1.0 }), at_rest(after))
      for tenth in 1..10 {
        progress = F64(tenth) / 10.0
        shown = in_flight(after, Flight { move, progress })
        expect shown.all(pose => pose.at.z >= 0.0)
        expect are_alike(shown, in_flight(before, Flight {
          move: move.rewound(),
          progress: 1.0 - progress,
        }))
      }

      before = after
    }
  }
}

// Stacks are made by rises, and a line can only lie on paved tiles. 25 is the reach of a drum's
// face.
test "the frame takes in every stack that could rise, on every tile of every court" {
  number = each(1..=60)
  expect_room_for_stacks((levels.get(number - 1) else quake.numbered(number)).ruin)
}

test "the frame does so in a made court of any size" {
  for bases in ["a1", "c1", "a1 b1 c1"] {
    for size in 0..36 {
      for height in 2..=5 {
        expect_room_for_stacks(Draft(design_of(3 + size % 6, 3 + size / 6, height, bases)).temple)
      }
    }
  }
}

fn expect_room_for_stacks(ruin: Ruin) {
  frame = frame_of(ruin)
  drums = at_rest(ruin.court).size
  for foot, stack in ruin.court.stacks {
    for direction in Direction.all {
      var length = 1
      while length < drums and ruin.court.stacks.has(foot.step(direction, length)) { length += 1 }

      top = camera.project(camera.center(foot, z: F64(max(length, stack.size)) * drum_height))
      bottom = camera.project(camera.center(foot))
      expect frame.top <= top.y - 25.0 and bottom.y + 25.0 <= frame.top + frame.height
      expect frame.left <= top.x - 40.0 and top.x + 40.0 <= frame.left + frame.width
    }
  }
}
