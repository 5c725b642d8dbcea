import ./model/helpers { cars_stuck_an_hour, varied_plan }
import ./model/plan { today }

test "the queues' headline says “keeps up” just when the cars do" (
  seed: u32,
  direction: Direction,
) {
  plan = varied_plan(seed, direction)
  headline = on_queues(Traffic(today), Traffic(plan), direction).headline
  if cars_stuck_an_hour(plan, direction) == 0.0 {
    expect headline == "Every signal keeps up with {direction.name} traffic"
  } else {
    expect overloads(plan, direction)
      .any(jam => headline == "{jam.signal.title} can’t keep up, and its queue keeps growing")
  }
}
