// Parses a request, which is a line of words: an id for the call, a verb, and its arguments.
import shlex
import ./refusal { refuse }

// An incident's name, or a call's id.
pub type Name = Text where is_name(it)

pub type Verb = upload | copy | list | drop | guess | search | exclude | more | cancel

pub data Request { call: Name, verb: Verb, arguments: List<Text> }

fn is_name(text: Str) -> Bool {
  1 <= text.size <= 64
    and text.bytes.all(c => c is 'a'..='z' | 'A'..='Z' | '0'..='9' | '-' | '_' | '.')
}

// Returns none if the line isn't a request of this protocol.
pub fn parse(line: [u8]) -> Request? {
  words = try shlex.split(try line.utf8())
  [call, verb, ..] = words[..] else return none
  Request { call: try Name.of(call), verb: try Verb.from_name(verb), arguments: copy words[2..] }
}

// Returns the first argument, which is always a name.
pub fn Request.name(self) -> Name {
  parse_name(@arguments.first() else refuse(:bad_request, "{@verb.name} needs a name"))
}

fn parse_name(word: Str) -> Name {
  Name.of(word) else refuse(:bad_request, "a name is 1 to 64 letters, digits, -, _ or .")
}

// Returns the arguments after the name.
pub fn Request.rest(self) -> [Text] { @arguments[min(1, @arguments.size)..] }

// Returns the name, for a verb that takes nothing else.
pub fn Request.only_name(self) -> Name {
  if @arguments.size > 1 { refuse(:bad_request, "{@verb.name} takes only a name") }
  @name()
}

// Reads the arguments after the name as options, such as "min=100", with these keys.
pub fn Request.options(self, keys: [Str]) -> Map<Text, Size> {
  var options = Map<Text, Size>()
  for word in @rest() {
    (key, value) = word.cut('=')
    if not keys.has(key) or options.has(key) { refuse(:bad_request, "unexpected {word}") }
    options[key] = parse_size(value else "") else refuse(:bad_request, "{key} needs a whole number")
  }

  options
}

// Reads the arguments after the name as a copy's name, and the attributes that it leaves out.
pub fn Request.new_name_without(self) -> (Name, List<Text>) {
  [new_name, _, ..] = @rest() else refuse(:bad_request, "expected NAME NEW without=ATTRIBUTE")
  attributes = @rest()[1..].map(word => {
    Text(word.strip_prefix("without=") else refuse(:bad_request, "unexpected {word}"))
  })

  (parse_name(new_name), attributes)
}

fn parse_size(text: Str) -> Size? { Size.of(try text.parse_digits(10)) }
