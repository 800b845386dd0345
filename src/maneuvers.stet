// The twelve maneuvers: a slide and a spin, each way along each axis.
import ./ships { Motion }

// A positive spin follows the right-hand rule.
pub table Maneuver | motion: Motion | sign: Int | title: Str {
  forward          | :slide_x       | 1         | "slide forward"
  back             | :slide_x       | -1        | "slide back"
  left             | :slide_y       | 1         | "slide left"
  right            | :slide_y       | -1        | "slide right"
  up               | :slide_z       | 1         | "slide up"
  down             | :slide_z       | -1        | "slide down"
  roll_right       | :spin_x        | 1         | "roll right"
  roll_left        | :spin_x        | -1        | "roll left"
  pitch_down       | :spin_y        | 1         | "pitch down"
  pitch_up         | :spin_y        | -1        | "pitch up"
  yaw_left         | :spin_z        | 1         | "yaw left"
  yaw_right        | :spin_z        | -1        | "yaw right"
}

// No way to move is left out or listed twice, so a ship that can do them all can really steer.
claim every motion: Motion {
  Maneuver.all.count(maneuver => maneuver.motion == motion and maneuver.sign == 1) == 1
    and Maneuver.all.count(maneuver => maneuver.motion == motion and maneuver.sign == -1) == 1
}
