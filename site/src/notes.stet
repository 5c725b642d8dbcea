// The headline and the note over each chart, which rewrite themselves as the proposal changes.
import ./model/street { Direction }
import ./model/traffic { Overload, Traffic, overloads }
import ./wording { cars, versus }

pub data Note { headline: Text, sentences: List<Text> }

pub fn on_queues(before: Traffic, after: Traffic, direction: Direction) -> Note {
  peak = after.flow(direction).peak()
  peak_before = before.flow(direction).peak_at(peak.signal)
  longest = "The longest {direction.name} queue in these six minutes is {cars(peak.cars)} at "
    + "{peak.signal.title}, {versus(peak_before.cars, peak.cars)}."

  jams = overloads(after.plan, direction)
  worst = jams.max_by(jam => jam.extra_cars_an_hour) else return Note {
    headline: "Every signal keeps up with {direction.name} traffic",
    sentences: [longest],
  }

  Note {
    headline: "{worst.signal.title} can’t keep up, and its queue keeps growing",
    sentences: jams.map(describe_overload) + [longest],
  }
}

fn describe_overload(jam: Overload) -> Text {
  pace = if jam.extra_cars_an_hour < 20 { ", too slowly to show much here" } else { "" }
  "{jam.signal.title}’s green passes {cars(jam.cars_per_green)}, so each lane falls behind by "
    + "{cars(jam.extra_cars_an_hour)} an hour{pace}."
}
