// The slow, sure way to share guards, or the stretches that they could watch.

// The most names that can be picked, with at most one from each list. It tries every way.
pub fn most_picked(choices: [List<Text>], picked: [Text] = []) -> Int {
  first = choices.first() else return picked.size
  var most = most_picked(choices[1..], picked)
  for name in first.filter(name => not picked.has(name)) {
    most = max(most, most_picked(choices[1..], picked + [name]))
  }

  most
}
