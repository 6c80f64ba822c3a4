// Everything happens in the plane of the asteroid's equator, with y pointing up.
//
// Lengths are in kilometers and times are in thousands of seconds. A speed then comes out in meters
// a second, and a pull in millimeters a second squared.
import math { pi, tau }
import vectors

pub type Vector = vectors.Vec2<F64>

pub const origin = vector(0.0, 0.0)

pub fn vector(x: F64, y: F64) -> Vector { vectors.vec2(x, y) }

// A vector of length 1. Angles are in radians, counterclockwise from the x axis.
pub fn direction(angle: F64) -> Vector { vector(angle.cos(), angle.sin()) }

pub fn angle_of(point: Vector) -> F64 { point.y.atan2(point.x) }

pub fn turned(point: Vector, angle: F64) -> Vector { point.rotate(direction(angle)) }

// The smallest turn, either way, that leads from one angle to another.
pub fn shortest_turn(from: F64, to: F64) -> F64 { (to - from + pi).floor_mod(tau) - pi }

expect (turned(vector(2.0, 1.0), pi / 2.0) - vector(-1.0, 2.0)).length() < 1e-12
expect shortest_turn(0.1, 3.0 * tau - 0.1).is_near(-0.2, 1e-12)
