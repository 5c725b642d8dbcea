// What the reader is looking at. None of it is part of the proposal.
import ./model/street { Direction, Signal, home_signal }
import ./proposal
import ./scale { Second, for_window }

// The mark starts at a moment when today's timing releases traffic on a resident.
pub var second: Second = 204
pub var crossing: Signal = home_signal
pub var direction = Direction.eastbound
pub var axis = for_window(Window.size().0)

pub live flow_today = proposal.traffic_today.flow(@direction)
pub live flow = proposal.traffic.flow(@direction)

task follow_window {
  loop {
    await Window.wait_for(["resize"])
    @axis = for_window(Window.size().0)
  }
}

pub fn mark(chosen: Second) { @second = chosen }

pub fn show_crossing(chosen: Signal) { @crossing = chosen }

pub fn show_direction(chosen: Direction) { @direction = chosen }
