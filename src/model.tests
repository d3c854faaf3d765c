// A plain version of a change, written from SPEC.md. It calls none of the service's code.
import ./clients
import ./samples { Letter, Shape }

// The first two are among the letters, which are the tags that exist.
pub type Target = a | b | x | y | z

pub type Action = merge(Target) | split(Target, Shape, Target, Shape) | retire

// Which halves someone will choose, if the article has to be placed.
pub type Choice = first | second | both

pub data Paper { letters: List<Letter>, choice: Choice }

pub fn Paper.tags(self) -> Text {
  @letters.first_items(20).map(letter => letter.name).join(" ")
}

pub fn Paper.has(self, letter: Letter) -> Bool { @letters.first_items(20).has(letter) }

pub fn is_match(shape: Shape, paper: Paper) -> Bool {
  match shape {
    :leaf(letter) => paper.has(letter)
    :negated(inner) => not is_match(inner, paper)
    :group(:all_of, parts) => parts.count(part => is_match(part, paper)) == parts.size
    :group(:any_of, parts) => parts.count(part => is_match(part, paper)) > 0
  }
}

// Cuts a shape down to fit the limits on a query.
pub fn pruned(shape: Shape, depth: Int = 3) -> Shape {
  match shape {
    :leaf(_) => shape
    _ if depth == 0 => :leaf(:a)
    :negated(inner) => :negated(pruned(inner, depth - 1))
    :group(join, parts) => :group(join, parts.first_items(3).map(part => pruned(part, depth - 1)))
  }
}

pub fn spelled(shape: Shape) -> Text {
  match shape {
    :leaf(letter) => letter.name
    :negated(inner) => "not {spelled(inner)}"
    :group(:all_of, []) => "true"
    :group(:any_of, []) => "false"
    :group(:all_of, parts) => "({parts.map(spelled).join(" and ")})"
    :group(:any_of, parts) => "({parts.map(spelled).join(" or ")})"
  }
}

pub data Proposal { actions: Map<Letter, Action> }

fn targets(action: Action) -> List<Text> {
  match action {
    :merge(into) => [into.name]
    :split(first, _, second, _) => [first.name, second.name]
    :retire => []
  }
}

pub fn Proposal.retired(self) -> List<Text> {
  @actions
    .filter((letter, action) => not targets(action).has(letter.name)).map<Text>(
      (letter, _) => letter.name
    )
    .sorted()
}

pub fn Proposal.is_valid(self) -> Bool {
  not @actions.is_empty() and @actions.all((letter, action) => {
    names = targets(action)
    names != [letter.name]
      and Set.of(names).size == names.size
      and not names.any(name => @retired().has(name))
  })
}

pub fn Proposal.steps(self) -> List<Text> {
  @actions.map((letter, action) => match action {
    :merge(into) => clients.merge(letter.name, into.name)
    :split(first, if_first, second, if_second) => clients.split(
      letter.name,
      first.name,
      spelled(pruned(if_first)),
      second.name,
      spelled(pruned(if_second)),
    )
    :retire => clients.retire(letter.name)
  })
}

// `placed` has each tag that needed placing, and the halves that were chosen.
pub data Retagging { tags: List<Text>, placed: List<(Text, Text)> }

pub fn Proposal.retag(self, paper: Paper) -> Retagging {
  var tags = Set<Text>(), placed = List<(Text, Text)>()
  for letter in Letter.all.filter(letter => paper.has(letter)) {
    match @actions.get(letter) {
      none => tags.add(letter.name)
      some(:merge(into)) => tags.add(into.name)
      some(:retire) => {}
      some(:split(first, if_first, second, if_second)) => {
        var halves = List<Text>()
        if is_match(pruned(if_first), paper) { halves.push(first.name) }
        if is_match(pruned(if_second), paper) { halves.push(second.name) }
        if halves.is_empty() {
          if paper.choice is :first | :both { halves.push(first.name) }
          if paper.choice is :second | :both { halves.push(second.name) }
          placed.push((letter.name, halves.join(" ")))
        }

        tags.extend(halves)
      }
    }
  }

  Retagging { tags: tags.keys().sorted(), placed }
}
