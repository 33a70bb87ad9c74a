// Turns the names that an investigator writes into an incident's labels, and back.
part of incident

// Says that a label stands for this name and value.
spec fn Incident.means(self, label: Label, name: [u8], value: [u8]) -> Bool {
  @attributes.get(label.attribute) is some(attribute)
    and attribute.name == name
    and attribute.values.get(Int(label.value)) is some(text)
    and text == value
}

// Says that `shown` has just these labels, by name.
pub spec fn Incident.spells(self, shown: Names, labels: [Label]) -> Bool {
  (every label in labels { @shows(shown, label) }) and @shows_only(shown, labels)
}

spec fn Incident.shows(self, shown: Names, label: Label) -> Bool {
  @attributes.get(label.attribute) is some(attribute)
    and attribute.values.get(Int(label.value)) is some(value)
    and shown.get(attribute.name) is some(choice)
    and choice.has(value)
}

spec fn Incident.shows_only(self, shown: Names, labels: [Label]) -> Bool {
  every name, choice in shown { @stands_for(name, choice, labels) }
}

spec fn Incident.stands_for(self, name: Text, choice: Choice, labels: [Label]) -> Bool {
  choice.is_tidy() and every value: Text {
    if choice.has(value) {
      any label in labels { @means(label, name, value) }
    }
  }
}

// Reads words such as "region=eu". A misspelled one is refused, as it would match nothing.
pub fn Incident.parse_labels(self, words: [Text]) -> List<Label> {
  claim if succeeds {
    result.size == words.size and every at, word in words {
      word.cut('=') is (name, some(value)) and @means(result[at], name, value)
    }
  }

  var labels = List<Label>()
  for word in words {
    (name, some(value)) = word.cut('=') else refuse(:bad_request, "a label is ATTRIBUTE=VALUE")
    attribute = @attribute_called(name)
    number = @attributes[attribute].numbers.get(value) else refuse(:unknown, "no row has {word}")
    labels.push(Label { attribute, value: number })
  }

  labels
}

fn Incident.attribute_called(self, name: Str) -> Size {
  @attributes.find_where(it => it.name == name)
    else refuse(:unknown, "there's no attribute called {name}")
}

// Returns each attribute and its values by name, in the order of the columns.
pub fn Incident.spell(self, labels: [Label]) -> Names {
  claim @spells(result, labels)

  if labels.any(label => label.attribute >= @attributes.size) { panic("a label has an attribute") }
  var shown = Map<Text, Choice>()
  for at, attribute in @attributes {
    invariant every label in labels {
      if label.attribute < at { @shows(shown, label) }
    }

    if @choice_for(at, labels) is some(choice) { shown[attribute.name] = choice }
  }

  shown
}

fn Incident.choice_for(self, at: AttributeNumber, labels: [Label]) -> Choice? {
  proved require at < @attributes.size

  spec name = @attributes[at].name
  claim every label in labels {
    if label.attribute == at {
      result is some(choice)
        and @attributes[at].values.get(Int(label.value)) is some(value)
        and choice.has(value)
    }
  }

  claim if result is some(choice) { @stands_for(name, choice, labels) }

  own = labels.filter(label => label.attribute == at)
  Choice.of(own.map(label => @attributes[at].values[Int(label.value)]))
}
