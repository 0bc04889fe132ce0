import ../model { Exception }

// An exception on one line, as in "Error: no / more detail @ f g*3 ?*12", where ? is missing.
pub fn sketch(exception: Exception) -> Text {
  var out = ([exception.headline] + exception.details).join(" / ") + " @"
  for run in exception.runs {
    out.add(" {run.frame?.function else "?"}")
    if run.times > 1 { out.add("*{run.times}") }
  }

  out
}

pub fn sketches(exceptions: [Exception]) -> List<Text> { exceptions.map(sketch) }
