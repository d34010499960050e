// Sentences that the page puts together.

pub fn listed(names: [Text]) -> Text {
  if names.size <= 1 { return names.join("") }
  "{names[..names.size - 1].join(", ")} and {names[names.size - 1]}"
}

expect listed(["Auria"]) == "Auria"
expect listed(["Auria", "Belis", "Eskos"]) == "Auria, Belis and Eskos"
