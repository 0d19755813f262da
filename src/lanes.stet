// Paths, the directions in which they may be ridden, and positions along them.
import ./geo { Centimeters, Point }

// A part of the map that meets other paths and junctions only at its ends. A one-way path may only
// be ridden from `first` to `last`.
pub data Path { id: Size, first: Point, last: Point, length: Centimeters, is_one_way: Bool }
  where length > 0

pub fn Path.other_end(self, end: Point) -> Point {
  if end == @first { @last } else { @first }
}

// A path in one direction. Everything that's ridden is ridden on a Lane.
pub type Lane { pub readonly path: Path, pub readonly is_reversed: Bool }
  // Nobody rides against a one-way restriction.
  claim not (@path.is_one_way and @is_reversed)

pub fn Path.lanes(self) -> List<Lane> {
  claim result.size == if @is_one_way { 1 } else { 2 }
  claim every lane in result { lane.path == self }

  forward = Lane { path: self, is_reversed: false }
  if forward.opposite() is some(backward) { [forward, backward] } else { [forward] }
}

// Returns none on a one-way path.
pub fn Lane.opposite(self) -> Lane? {
  if @path.is_one_way { none } else { Lane { path: @path, is_reversed: not @is_reversed } }
}

pub fn Lane.start(self) -> Point {
  if @is_reversed { @path.last } else { @path.first }
}

pub fn Lane.end(self) -> Point {
  if @is_reversed { @path.first } else { @path.last }
}

pub fn Lane.turns_back_from(self, previous: Lane) -> Bool {
  @path == previous.path and @is_reversed != previous.is_reversed
}

// The position on this lane that's `along` from its path's first point.
pub fn Lane.position_at(self, along: Centimeters) -> Position {
  require 0 <= along <= @path.length

  Position { lane: self, offset: if @is_reversed { @path.length - along } else { along } }
}

// Where a rider is, and which way they face. `offset` is from the start of the lane.
pub data Position { lane: Lane, offset: Centimeters } where 0 <= offset <= lane.path.length

// Where a rider is, whichever way they face. The ends of paths that meet are the same Place.
pub type Place = node(Point) | within(path: Path, along: Centimeters)

pub fn Position.place(self) -> Place {
  // Every claim that paths connect rests on this, so it mustn't make different places look the
  // same.
  claim if @offset == 0 { result == :node(@lane.start()) }
  claim if @offset == @lane.path.length { result == :node(@lane.end()) }
  claim if 0 < @offset < @lane.path.length {
    result is :within(on, distance) and on == @lane.path and @lane.position_at(distance) == self
  }

  path = @lane.path
  along = if @lane.is_reversed { path.length - @offset } else { @offset }
  if along == 0 {
    :node(path.first)
  } else if along == path.length {
    :node(path.last)
  } else {
    :within(path, along)
  }
}

// Returns none on a one-way path.
pub fn Position.turned_around(self) -> Position? {
  claim (result is none) == @lane.path.is_one_way
  claim if result is some(turned) { turned.place() == @place() and turned.lane != @lane }

  Position { lane: try @lane.opposite(), offset: @lane.path.length - @offset }
}
