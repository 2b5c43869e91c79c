// Gives the helper variables their names, just before a line or a script is written.

part of sh

const helper_prefix = "_output"

// Returns what each helper's name begins with, or none if this has no helpers.
fn Script.helper_stem(self) -> Text? {
  claim if @harmless_command() is not none { result is none }
  claim if not @sources.is_empty() { result is not none }

  if @sources.is_empty() and not @node.has_capture() { return none }

  // A literal can name a variable too, in a nested command or as an argument of `read` or `export`.
  // No quote or escape changes the characters of a name, so a draft shows them all. It has none
  // of this line's comments, which mustn't change the rest of it.
  var draft = Writer { layout: :line }
  draft.write(@to_node().named("_"))
  unused_stem(draft.text)
}

// Returns the first of _output_, _output1_, _output2_ and so on that no digit follows in `text`.
fn unused_stem(text: Str) -> Text {
  var used = Set<Text>()
  for after_prefix in text.split_text(helper_prefix)[1..] {
    (tag, rest) = after_prefix.cut('_')
    if rest?.get(0) is some('0'..='9') { used.add(tag) }
  }

  var number = 0, tag = ""
  while used.has(tag) {
    number += 1
    tag = "{number}"
  }

  "{helper_prefix}{tag}_"
}

fn Node.has_capture(self) -> Bool {
  claim if self is :simple(_) { not result }

  // allow(may-not-terminate): each round of this recursion goes one level down a finite tree.
  match self {
    :simple(_) | :assignment(_) => false
    :redirected(inner, _) => inner.has_capture()
    :negation(inner) | :subshell(inner) => inner.has_capture()
    :commented(_, inner) => inner.has_capture()
    :pipeline(nodes) | :sequence(nodes) => nodes.any(node => node.has_capture())
    :chain(first, links) => first.has_capture() or links.any(link => link.node.has_capture())
    :conditional(branches, otherwise) => branches.any(
      each => each.condition.has_capture() or each.body.has_capture()
    ) or (otherwise is some(last) and last.has_capture())
    :while_loop(condition, body) => condition.has_capture() or body.has_capture()
    :capture(_, _) => true
  }
}

// Each helper's name is `stem` and then its number.
fn Node.named(self, stem: Str) -> Node {
  claim result.tree() == named_tree(@tree(), stem)

  // allow(may-not-terminate): each round of this recursion goes one level down a finite tree.
  match self {
    :simple(simple) => :simple(simple.named(stem))
    :assignment(setting) => :assignment(setting.named(stem))
    :redirected(inner, redirections) =>
      :redirected(inner.named(stem), redirections.map(each => each.named(stem)))
    :pipeline(stages) => {
      named = stages.map(stage => stage.named(stem))
      proof names_list(:pipe, stages, named, stages.size, stem)
      :pipeline(named)
    }
    :negation(inner) => :negation(inner.named(stem))
    :chain(first, links) => {
      named = links.map(link => Link { operator: link.operator, node: link.node.named(stem) })
      proof names_links(first.tree(), links, named, links.size, stem)
      :chain(first.named(stem), named)
    }
    :sequence(steps) => {
      named = steps.map(step => step.named(stem))
      proof names_list(:semicolon, steps, named, steps.size, stem)
      :sequence(named)
    }
    :conditional(branches, otherwise) => {
      named = named_branches(branches, stem)
      proof names_nest(arms(branches, branches.size), optional_tree(otherwise), stem)
      :conditional(named, otherwise?.named(stem))
    }
    :while_loop(condition, body) => :while_loop(condition.named(stem), body.named(stem))
    :subshell(inner) => :subshell(inner.named(stem))
    :capture(variable, source) => :capture(variable.named(stem), source.named(stem))
    :commented(comments, inner) => inner.named(stem).under(comments)
  }
}

fn named_branches(branches: [Branch], stem: Str) -> List<Branch> {
  claim result.size == branches.size
  claim arms(result, result.size) == arms(branches, branches.size).map(arm => named_arm(arm, stem))

  var named = List<Branch>()
  for each in branches {
    named.push(Branch {
      ..each,
      condition: each.condition.named(stem),
      body: each.body.named(stem),
    })
  }

  proof names_arms(branches, named, branches.size, stem)
  named
}

fn SimpleCommand.named(self, stem: Str) -> SimpleCommand {
  claim Tree.simple(result.settings(), result.words())
    == named_tree(:simple(@settings(), @words()), stem)

  SimpleCommand {
    environment: @environment.map(setting => setting.named(stem)),
    program: @program.named(stem),
    arguments: @arguments.map(argument => argument.named(stem)),
  }
}

fn Assignment.named(self, stem: Str) -> Assignment {
  claim result.setting() == Setting { ..@setting(), value: named_items(@value.items(), stem) }

  Assignment { name: @name, value: @value.named(stem) }
}

fn Redirection.named(self, stem: Str) -> Redirection {
  claim result.redirect() == Redirect { ..@redirect(), target: named_items(@target.items(), stem) }

  target: Target = match @target {
    :read_file(path) => :read_file(path.named(stem))
    :write_file(path) => :write_file(path.named(stem))
    :append_file(path) => :append_file(path.named(stem))
    :duplicate(source) => :duplicate(source)
  }

  Redirection { descriptor: @descriptor, target }
}

fn Word.named(self, stem: Str) -> Word {
  claim result.items() == named_items(@items(), stem)

  var word = Word { parts: [@parts[0].named(stem)], layers: @layers }
  for at, part in @parts[1..] {
    invariant word.items() == named_items(items_of(@parts[..at + 1]), stem)

    word.add(part.named(stem))
  }

  word
}

fn Part.named(self, stem: Str) -> Part {
  claim result.items() == named_items(@items(), stem)

  match self {
    :helper(number) => :variable("{stem}{number}")
    :helper_name(number) => :literal("{stem}{number}")
    else => self
  }
}
