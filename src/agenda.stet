// Says which of one date's changes have to wait for others. Most needn't be told, since they're
// refused until their turn comes. But a merger that came too soon would succeed, and leave another
// change with no parish to use or to found.
import ./names { Name }
import ./statements { Action }

pub type Agenda {
  mentions: Map<Text, Int> = Map(),  // How many of the changes that are left name each parish.
  unfounded: Set<Text> = Set(),
  // The parishes that are both founded and ended. Only the lines' order can say which came first.
  ambiguous: Set<Text> = Set(),
}

// The parishes, other than its destination, that a change names.
fn origins(action: Action) -> List<Name> {
  match action {
    :found(_, _) | :transfer(none, _, _) => []
    :split(from, _, _) | :transfer(some(from), _, _) => [from]
    :merge(from, to) => from.filter(name => name.key != to.key)
  }
}

fn founds(action: Action) -> Bool { action is :found(_, _) | :split(_, _, _) }

pub fn Agenda.new(actions: [Action]) -> Agenda {
  var agenda = Agenda {}, ended = Set<Text>()
  for action in actions {
    agenda.count(action, 1)
    if founds(action) { agenda.unfounded.add(action.destination().key) }
    if action is :merge(_, _) { ended.extend(origins(action).map(name => name.key)) }
  }

  agenda.ambiguous = ended.intersection(agenda.unfounded)
  agenda
}

fn Agenda.count(edit self, action: Action, step: Int) {
  for name in origins(action) + [action.destination()] {
    @mentions.get_or_insert(name.key, 0) += step
  }
}

pub fn Agenda.cross_off(edit self, action: Action) {
  @count(action, -1)
  if founds(action) { _ = @unfounded.swap_remove(action.destination().key) }
}

pub fn Agenda.holds_back(self, action: Action) -> Bool {
  :merge(_, to) = action else return false
  (@unfounded.has(to.key) and not @ambiguous.has(to.key))
    or origins(action).any(name => @mentions[name.key] > 1 and not @ambiguous.has(name.key))
}
