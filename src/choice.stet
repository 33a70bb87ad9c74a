// The values that an event shows for one attribute.
import json { Json }

pub type Choice = one(Text) | several(List<Text>)

pub Choice is Json { tag = :untagged }

// The `labels` of an event, by the names of their attributes.
pub type Names = Map<Text, Choice>

pub spec fn Choice.has(self, value: Text) -> Bool {
  match self {
    :one(only) => only == value
    :several(values) => values.has(value)
  }
}

// Says that a list has at least two values, in byte order, and repeats none.
pub spec fn Choice.is_tidy(self) -> Bool {
  if self is :several(values) {
    values.size >= 2 and every at, value in values {
      every earlier in 0..at { values[earlier] < value }
    }
  }
}

// Returns none if there are no values.
pub fn Choice.of(take values: List<Text>) -> Choice? {
  claim (result is none) == (old values).is_empty()
  claim if result is some(choice) {
    choice.is_tidy() and every value: Text { choice.has(value) == (old values).has(value) }
  }

  values.sort()
  values.dedup()
  match values[..] {
    [] => none
    [only] => :one(only)
    else => :several(values)
  }
}

pub fn has_list(names: Names) -> Bool { names.any((_, choice) => choice is :several(_)) }
