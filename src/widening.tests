// Checks a search's lists against a slow, plain reading of the rules.
import random
import ./drawn/deploys
import ./group { severity }
import ./labels { AttributeNumber }
import ./ledger { Finding }
import ./review { Review }
import ./search { Search }

// Returns the next finding, and the ledger from just before it.
fn next_finding(edit search: Search) -> (Finding, Ledger)? {
  loop {
    before = copy search.book
    match search.step(1_000) {
      :working => {}
      :found(found) => return (found, before)
      :finished => return none
    }
  }
}

fn narrowed(about: Incident, take whole: Group, labels: [Label]) -> Group? {
  for label in labels {
    slices = whole.split(about.cells, label.attribute)
    whole = try slices.first_where(slice => slice.last_value() == label.value)
  }

  whole
}

fn stands(about: Incident, group: Group, depth: Size) -> Bool {
  var look = Review(about, group, depth)
  loop {
    if look.advance(about) is some(advice) {
      return advice is :blame and about.standard.judge(group.tally).blames()
    }
  }
}

// What a search knew when it picked a group.
data Model { book: Ledger, picked: Group, depth: Size }

// The members of these lists that have troubled requests left.
fn Model.members(self, labels: [Label]) -> Set<List<Label>> {
  var members = Set<List<Label>>()
  for at, cell in @book.about.cells {
    if @book.is_open[at] and cell.has(labels) and cell.tally.size() > 0 {
      members.add(@picked.labels.map(it => Label { ..it, value: cell.values[it.attribute] }))
    }
  }

  members
}

fn Model.may_add(self, labels: [Label]) -> Bool {
  about = @book.about
  member = narrowed(about, Group(@book), labels) else panic("it has requests")
  ratio = F64(member.tally.extra() * @picked.tally.size())
    / F64(@picked.tally.extra() * member.tally.size())

  about.standard.judge(member.tally) == about.standard.judge(@picked.tally)
    and 0.5 <= ratio <= 2
    and stands(about, member, @depth)
    and not @is_piece(member)
}

fn Model.is_piece(self, member: Group) -> Bool {
  about = @book.about
  cells = member.positions.map(at => about.cells[Int(at)]).filter(cell => cell.tally.size() > 0)
  var choices: List<List<Label>> = [[]]
  for attribute in 0..about.attributes.size {
    label = Label { attribute, value: cells[0].values[attribute] }
    if cells.all(cell => cell.has([label])) { choices.append(choices.map(it => it + [label])) }
  }

  others = Group(@book).without(about.cells, @picked.labels)
  choices.filter(labels => labels.size < member.labels.size).any(labels => {
    wider = narrowed(about, others, labels) else panic("it has the member")
    wider.tally.size() > member.tally.size()
      and wider.score() > member.score()
      and 2 * severity(wider.tally) >= severity(member.tally)
      and stands(about, wider, @depth)
  })
}

fn Model.allows(self, labels: [Label], max_values: Size) -> Bool {
  members = @members(labels)
  members.all(member => member == @picked.labels or @may_add(member))
    and labels.all(label => members.any(member => member.has(label)))
    and labels.all(label => labels.count(it => it.attribute == label.attribute) <= max_values)
    and @book.about.standard.judge(@book.open_tally(labels)).blames()
}

// The finding that a search without lists gives from here.
fn picked_from(book: Ledger, depth: Size) -> Group {
  var plain = Search(book.about, depth)
  for entry in book.entries { _ = plain.exclude(entry.labels) }
  (found, _) = next_finding(edit plain) else panic("it finds a group wherever the other does")
  narrowed(book.about, Group(book), found.labels) else panic("it has requests")
}

test "each list keeps the rules, and could take no more values" {
  set_time_limit(120s)
  (depth, max_values) = (each(1, 2, 3), each(2, 10))
  var lists = 0
  for seed in 0..60 {
    var rng = random.new(seed)
    var search = Search(deploys.draw(edit rng), depth, max_values)
    while next_finding(edit search) is some((found, book)) {
      model = Model { book, picked: picked_from(book, depth), depth }
      attributes = Set.of(model.picked.labels.map(it => it.attribute))
      expect model.picked.labels.all(label => found.labels.has(label))
      expect found.labels.all(label => attributes.has(label.attribute))
      expect model.allows(found.labels, max_values)
      for member in model.members([]) {
        longer = Set.of(found.labels + member).keys()
        expect longer.size == found.labels.size or not model.allows(longer, max_values)
      }

      if found.labels.size > attributes.size { lists += 1 }
    }
  }

  expect lists >= 20
}
