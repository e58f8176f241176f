// Where things stand in the picture. Angles are in degrees, with 0 nearest the viewer.
import math { tau }
import ../rules/board { Board }
import ../rules/seating { Horse }

pub const center_x = 450.0
pub const deck_y = 368.0

const dispenser_angle = 60.0
const trading_angle = 24.0

// `facing` runs from 1, for right, to -1, for left, and passes 0 as a horse rounds the bend.
pub data Spot { x: F64, y: F64, scale: F64, facing: F64, lift: F64 }

pub fn sine(degrees: F64) -> F64 { (degrees * tau / 360.0).sin() }

pub fn cosine(degrees: F64) -> F64 { (degrees * tau / 360.0).cos() }

// How far the carousel has turned when it waits for this board's move.
pub fn resting_spin(board: Board) -> F64 {
  within_lap = match board.phase() {
    :trading => trading_angle
    :passing => dispenser_angle + 90.0 * F64(board.next_horse())
  }

  360.0 * F64(board.lap()) + within_lap
}

// The foot of a horse's pole. As on a real carousel, it's the turning that cranks a horse up and
// down.
pub fn spot_of(horse: Horse, spin: F64) -> Spot {
  angle = spin - 90.0 * F64(horse)
  Spot {
    x: center_x + 182.0 * sine(angle),
    y: deck_y + 32.0 * cosine(angle),
    scale: 0.97 + 0.15 * cosine(angle),
    facing: (2.5 * cosine(angle)).clamp(-1.0, 1.0),
    lift: 66.0 + 8.0 * cosine(3.0 * (angle - dispenser_angle)),
  }
}

pub fn Spot.leap_to(self, end: Spot, progress: F64, height: F64) -> Spot {
  Spot {
    x: mix(@x, end.x, progress),
    y: mix(@y, end.y, progress),
    scale: mix(@scale, end.scale, progress),
    facing: if progress < 0.5 { @facing } else { end.facing },
    lift: mix(@lift, end.lift, progress) + height * sine(180.0 * progress),
  }
}

fn mix(from: F64, to: F64, share: F64) -> F64 { from + (to - from) * share }

pub fn Spot.at_foot(self) -> Text {
  "translate({@x.to_fixed(1)} {@y.to_fixed(1)}) scale({@scale.to_fixed(3)})"
}

pub fn Spot.at_saddle(self) -> Text { "{@at_foot()} translate(0 {(-@lift).to_fixed(1)})" }
