// The dust that a fall throws up, and that a rise draws back in.
import math { tau }
import ../camera
import ../poses { Flight, impact }

const puffs = 7

pub view Dust(flight: Flight) {
  age = (flight.time() - impact) / (1.0 - impact)

  if age <= 0.0 { return }

  <g class="dust" fill="#fff7e3" opacity={0.85 * (1.0 - age * age)}>
    for index in 1..flight.move.line.length() {
      <g transform={camera.standing_at(camera.center(flight.move.line.at(index)))}>
        for puff in 0..puffs {
          angle = tau * F64(puff) / F64(puffs) + F64(index)
          spread = 32.0 + 26.0 * age.sqrt()
          <circle
            cx={spread * angle.cos()}
            cy={spread * angle.sin() * camera.squash - 12.0 * age}
            r={5.0 + F64(6 + puff % 3 * 3) * age.sqrt()}
          />
        }
      </g>
    }
  </g>
}
