// Labels, which pick out a group of requests by its values.
import ./upload { Values, max_attributes }

// An attribute and one of its values, by their numbers. A list of labels stands for the group of
// requests that have one of its values for each attribute that it names. So an empty one stands for
// every request.
pub data Label { attribute: AttributeNumber, value: u32 }
pub type AttributeNumber = Int where 0 <= it < max_attributes

pub spec fn has_labels(values: Values, labels: [Label]) -> Bool {
  every label in labels {
    labels.has(Label { ..label, value: values[label.attribute] })
  }
}

// Tests cells' values for some labels, in a time that doesn't depend on how many values those list.
pub type Filter {
  pub readonly attributes: List<AttributeNumber>,
  is_listed: [List<Bool>; max_attributes],
}

pub fn Filter.new(labels: [Label]) -> Filter {
  claim every attribute: AttributeNumber {
    result.attributes.has(attribute) == any label in labels { label.attribute == attribute }
  }

  claim every values: Values { result.accepts(values) == has_labels(values, labels) }

  var filter = Filter { attributes: [], is_listed: [List<Bool>(); max_attributes] }
  for at, label in labels {
    invariant every other: Label {
      filter.lists(other.attribute, other.value) == labels[..at].has(other)
    }

    filter.add(label)
  }

  filter
}

fn Filter.add(edit self, label: Label) {
  claim every other: Label {
    @lists(other.attribute, other.value)
      == (other == label or (old self).lists(other.attribute, other.value))
  }

  claim every attribute: AttributeNumber {
    @attributes.has(attribute) == (attribute == label.attribute or (old @attributes).has(attribute))
  }

  @attributes.push_unique(label.attribute)
  @is_listed[label.attribute].grow_to(Int(label.value) + 1, false)
  @is_listed[label.attribute][Int(label.value)] = true
}

fn Filter.lists(self, attribute: AttributeNumber, value: u32) -> Bool {
  @is_listed[attribute].get(Int(value)) == true
}

pub fn Filter.accepts(self, values: Values) -> Bool {
  @attributes.all(attribute => @lists(attribute, values[attribute]))
}
