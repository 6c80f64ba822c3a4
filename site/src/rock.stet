// The rock that remains after digging, and its gravity.
import math
import ./peanut { Column }
import ./plane { Vector, origin }

// A round hole, bored right through the asteroid.
pub data Hollow { center: Vector, radius: F64 }

pub fn Hollow.contains(self, point: Vector) -> Bool { (point - @center).length() < @radius }

spec fn remaining(whole: [Column], hollows: [Hollow]) -> [Column] {
  whole.filter(column => not hollows.any(hollow => hollow.contains(column.position)))
}

pub type Rock { pub readonly hollows: List<Hollow>, columns: List<Column> }
  // The columns that pull are exactly those that nobody has dug out.
  claim identical(@columns, remaining(peanut.columns, @hollows))

pub fn Rock.new(take hollows: List<Hollow>) -> Rock {
  claim identical(result.hollows, hollows)

  columns = peanut.columns.filter(column => not hollows.any(it => it.contains(column.position)))
  Rock { hollows, columns }
}

pub fn Rock.is_solid_at(self, point: Vector) -> Bool {
  peanut.contains(point) and not @hollows.any(hollow => hollow.contains(point))
}

spec fn total_pull(columns: [Column], point: Vector) -> Vector {
  last = columns.last() else return origin
  total_pull(columns[..columns.size - 1], point) + last.pull_on(point)
}

pub fn Rock.pull_at(self, point: Vector) -> Vector {
  claim identical(result, total_pull(remaining(peanut.columns, @hollows), point))

  var pull = origin
  for column in @columns { pull += column.pull_on(point) }
  pull
}

// Empty space never pulls on a sack.
pub proof fn hollows_are_empty(rock: Rock) {
  claim every column in rock.columns {
    every hollow in rock.hollows { not hollow.contains(column.position) }
  }
}

pub spec fn are_among(these: [Hollow], those: [Hollow]) -> Bool {
  every hollow in these {
    any other in those { identical(other, hollow) }
  }
}

// It matters which hollows have been dug, but not in what order, or how often.
pub proof fn same_hollows_pull_alike(a: Rock, b: Rock, point: Vector) {
  require are_among(a.hollows, b.hollows) and are_among(b.hollows, a.hollows)

  claim identical(a.pull_at(point), b.pull_at(point))
  claim a.is_solid_at(point) == b.is_solid_at(point)

  same_columns_remain(peanut.columns, a.hollows, b.hollows)
}

proof fn same_columns_remain(whole: [Column], a: [Hollow], b: [Hollow]) {
  require are_among(a, b) and are_among(b, a)

  claim identical(remaining(whole, a), remaining(whole, b))

  if whole.size > 0 { same_columns_remain(whole[..whole.size - 1], a, b) }
}

// How much of the asteroid's mass is left, from 0 to 1.
pub fn Rock.share_left(self) -> F64 { strength_of(@columns) / strength_of(peanut.columns) }

fn strength_of(columns: [Column]) -> F64 { math.sum_of(columns, column => column.strength) }
