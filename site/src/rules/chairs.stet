// A list of chairs as she writes one, in a cue's dialog or a sheet: with spaces between, like "1
// 2".

pub fn write(chairs: [Int]) -> Text { chairs.map(chair => "{chair}").join(" ") }

// A blank or a zero means no chairs. Returns none for anything else that isn't distinct chairs.
pub fn parse(text: Str) -> List<Int>? {
  claim if result is some(chairs) {
    every chair in chairs { chair >= 1 and chairs.count(other => other == chair) == 1 }
  }

  if text.trim().to_int() == 0 { return [] }
  var chairs = List<Int>()
  for word in text.words() {
    chair = try word.parse_digits(10)
    if chair < 1 or chairs.has(chair) { return none }
    chairs.push(chair)
  }

  chairs
}

pub fn unused(double: Str, chair: Int) -> Text {
  "{double} is on chair {chair}, which the cue doesn't use."
}
