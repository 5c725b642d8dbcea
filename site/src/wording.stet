// How the page writes its numbers.

pub fn speed(tenths: Int) -> Text { "{tenths / 10}.{tenths % 10}" }

pub fn percent(part: Int, whole: Int) -> Text { "{(200 * part + whole) / (2 * whole)}%" }

expect speed(25) == "2.5" and percent(29, 60) == "48%" and percent(28, 60) == "47%"
