// How the game is being looked at. Nothing in play.stet depends on this.
import ./camera { Attitude, Camera, Viewpoint }
import ./plane { Vector }
import ./play

const closest_radius = 14.5

// The small picture always shows the view that the large one doesn't.
pub type Picture = large | small

pub var viewpoint = Viewpoint.miner
var large_attitude = Attitude(:miner, play.miner)
var small_attitude = Attitude(:space, play.miner)
var radius = closest_radius

pub fn look_from(chosen: Viewpoint) { @viewpoint = chosen }

pub fn camera_for(picture: Picture, size: Vector) -> Camera {
  Camera(if picture == :large { @large_attitude } else { @small_attitude }, size, @radius)
}

// Moves the cameras on by one frame, in which the rock spun by `turn`.
pub fn follow(seconds: F64, turn: F64) {
  ease = 1.0 - (-5.0 * seconds).exp()
  @large_attitude.follow(@viewpoint, play.miner, turn, ease)
  @small_attitude.follow(@viewpoint.other(), play.miner, turn, ease)
}
