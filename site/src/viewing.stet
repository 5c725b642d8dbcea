// What the reader is looking at. None of it is part of the proposal.
import ./model/lane { horizon }
import ./model/street { Direction, Signal, home_signal }
import ./proposal
import ./scale { Second, for_window }

// The mark starts at a moment when today's timing releases traffic on a resident.
pub var second: Second = 204
pub var is_playing = false
pub var crossing: Signal = home_signal
pub var direction = Direction.eastbound
pub var axis = for_window(Window.size().0)

pub live flow_today = proposal.traffic_today.flow(@direction)
pub live flow = proposal.traffic.flow(@direction)

task follow_window {
  loop {
    await Window.wait_for(["resize"])
    @axis = for_window(Window.size().0)
  }
}

// Plays at ten times life speed.
task play {
  run while @is_playing

  while @second < horizon {
    await sleep(100ms)
    @second = min(@second + 1, horizon)
  }

  @is_playing = false
}

pub fn play_or_pause() {
  if @second == horizon { @second = 0 }
  @is_playing = not @is_playing
}

pub fn mark(chosen: Second) {
  @second = chosen
  @is_playing = false
}

pub fn show_crossing(chosen: Signal) { @crossing = chosen }

pub fn show_direction(chosen: Direction) { @direction = chosen }
