// How a percent is written. With nothing to count there isn't one, and a dash stands in its place.

pub fn percent_text(percent: Int?) -> Text { percent.map(it => "{it}%") else "–" }
