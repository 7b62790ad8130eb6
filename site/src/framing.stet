// Where the camera looks at each moment.
import ./camera { Camera }
import ./jump { Jump }
import ./staging
import ./vector { Vector }

pub fn of_jump(size: Vector, jump: Jump, time: F64) -> Camera {
  Camera(size, staging.tableau(jump, time).pan)
}
