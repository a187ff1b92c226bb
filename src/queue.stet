// The cases and what the user has decided about each. Only this module can change a decision.
import ./cases { Case, Label, Question }
import ./redaction { Redaction }

pub type Decision = undecided | kept | hidden(Label)

// What one case's decision was before a step changed it.
data Change { position: Size, before: Decision, begins_step: Bool }

// `cases` is frozen since the screen's loop copies the queue at every key.
pub type Queue {
  pub readonly cases: Frozen<List<Case>>,
  pub readonly decisions: List<Decision>,
  history: List<Change> = [],
}
  claim @decisions.size == @cases.value.size

  // A case is only ever hidden under the label of someone or something that it could mean.
  claim every at in 0..@decisions.size { fits(@cases.value[at], @decisions[at]) }
  claim every change in @history {
    change.position < @decisions.size and fits(@cases.value[change.position], change.before)
  }

pub fn fits(case: Case, decision: Decision) -> Bool {
  if decision is :hidden(label) { case.choices.has(label) } else { true }
}

pub fn Queue.new(take found: List<Case>) -> Queue {
  claim result.cases.value == old found
  claim every decision in result.decisions { decision == :undecided }

  decisions = List.filled(found.size, Decision.undecided)
  Queue { cases: Frozen.of(found), decisions }
}

// Whether this decision was made about a case with the same place and the same choices.
pub spec fn Queue.has_answered(self, case: Case, decision: Decision) -> Bool {
  decision != :undecided and any at in 0..@decisions.size {
    @cases.value[at].question() == case.question() and @decisions[at] == decision
  }
}

// Returns a queue of these cases, with the decisions that stand from this one and nothing to undo.
pub fn Queue.carried_to(self, take found: List<Case>) -> Queue {
  claim result.cases.value == old found

  // It decides nothing for the user, and asks nothing that has been answered.
  claim every at in 0..result.decisions.size {
    if result.decisions[at] == :undecided {
      every decision in @decisions { not @has_answered(result.cases.value[at], decision) }
    } else {
      @has_answered(result.cases.value[at], result.decisions[at])
    }
  }

  var answers = Map<Question, Decision>()
  for at, case in @cases.value {
    invariant every question, answer in answers {
      answer != :undecided and any done in 0..at {
        @cases.value[done].question() == question and @decisions[done] == answer
      }
    }

    invariant every done in 0..at {
      @decisions[done] == :undecided or answers.has(@cases.value[done].question())
    }

    if @decisions[at] != :undecided { answers[case.question()] = @decisions[at] }
  }

  decisions = found.map(case => answers.get(case.question()) else Decision.undecided)
  Queue { cases: Frozen.of(found), decisions }
}

pub fn Queue.add(edit self, more: [Case]) {
  claim @cases.value == (old @cases).value + more
  claim every at in 0..@decisions.size {
    @decisions[at] == if at < (old @decisions).size { (old @decisions)[at] } else { :undecided }
  }

  @cases.edit_value(list => list.extend(more))
  @decisions.grow_by(more.size, :undecided)
}

pub fn Queue.size(self) -> Size { @decisions.size }

pub fn Queue.case(self, at: Size) -> read Case { @cases.value[at] }

pub fn Queue.undecided_count(self) -> Size { @decisions.count(decision => decision == :undecided) }

// Looks from `start` to the end, and then from the beginning.
pub fn Queue.next_undecided(self, start: Size) -> Size? {
  later = @decisions[start..].find(:undecided) else return @decisions.find(:undecided)
  start + later
}

pub fn Queue.decide(edit self, at: Size, decision: Decision) {
  require at < @size() and fits(@case(at), decision)
  claim @cases == old @cases and @decisions[at] == decision
  claim every other in 0..@size() { other == at or @decisions[other] == (old @decisions)[other] }

  @history.push(Change { position: at, before: @decisions[at], begins_step: true })
  @decisions[at] = decision
}

fn are_alike(first: Case, second: Case) -> Bool {
  first.choices.size == 1 and first.choices == second.choices and first.phrase == second.phrase
}

// Returns how many cases `decide_alike` would settle.
pub fn Queue.alike_count(self, model: Size) -> Size {
  var count = 0
  for at, decision in @decisions {
    if decision == :undecided and are_alike(@case(model), @case(at)) { count += 1 }
  }

  count
}

// Gives the decision about `model` to every undecided case with the same wording, as one step.
pub fn Queue.decide_alike(edit self, model: Size) {
  require model < @size()
  claim @cases == old @cases

  // It never settles a case that could mean two people, and never overrules the user.
  claim every at in 0..@size() {
    if @cases.value[at].choices.size > 1 or (old @decisions)[at] != :undecided {
      @decisions[at] == (old @decisions)[at]
    }
  }

  decision = @decisions[model]
  var begins_step = true
  for at in 0..@decisions.size {
    if @decisions[at] != :undecided or not are_alike(@cases.value[model], @cases.value[at]) {
      continue
    }

    @history.push(Change { position: at, before: :undecided, begins_step })
    @decisions[at] = decision
    begins_step = false
  }
}

pub fn Queue.can_undo(self) -> Bool { not @history.is_empty() }

// Takes back the last step, and returns the first case that it had changed.
pub fn Queue.undo(edit self) -> Size? {
  claim @cases == old @cases
  claim (old self).can_undo() or identical(self, old self)

  while @history.pop() is some(change) {
    @decisions[change.position] = change.before
    if change.begins_step { return change.position }
  }

  none
}

spec fn hides(case: Case, decision: Decision, document: Size, text: [u8], at: Int) -> Bool {
  case.document == document and decision is :hidden(_) and case.replaces(text, at)
}

spec fn begins_part(case: Case, text: [u8], at: Int) -> Bool {
  case.replaces(text, at) and not case.replaces(text, at - 1)
}

spec fn stands_for(item: Redaction, case: Case, decision: Decision, text: [u8]) -> Bool {
  begins_part(case, text, item.span.start)
    and decision is :hidden(label)
    and item.label == label.stand_in()
}

fn redactions_for(case: Case, label: Label, text: [u8]) -> List<Redaction> {
  claim every at: Int { redaction.is_hidden(result, at) == case.replaces(text, at) }
  claim every item in result { stands_for(item, case, :hidden(label), text) }
  claim every at: Int {
    if begins_part(case, text, at) {
      any item in result { item.span.start == at }
    }
  }

  case.parts(text).map(span => Redaction { span, label: label.stand_in() })
}

// Returns what to hide in one document's text, or none while any case is undecided.
pub fn Queue.redactions(self, document: Size, text: [u8]) -> List<Redaction>? {
  claim (result is none) == @decisions.has(:undecided)

  // A byte is hidden exactly when it's in a case that the user hid, and not in its margins.
  claim if result is some(list) {
    every at: Int {
      redaction.is_hidden(list, at) == any position in 0..@decisions.size {
        hides(@cases.value[position], @decisions[position], document, text, at)
      }
    }
  }

  // Each label is the one that the user chose for the case at that place.
  claim if result is some(list) {
    every item in list {
      any position in 0..@decisions.size {
        @cases.value[position].document == document
          and stands_for(item, @cases.value[position], @decisions[position], text)
      }
    }
  }

  // And no part of a hidden case goes without its label.
  claim if result is some(list) {
    every position in 0..@decisions.size, at: Int {
      if @cases.value[position].document == document
          and @decisions[position] is :hidden(_)
          and begins_part(@cases.value[position], text, at) {
        any item in list {
          item.span.start == at
            and stands_for(item, @cases.value[position], @decisions[position], text)
        }
      }
    }
  }

  if @decisions.has(:undecided) { return none }
  var list = List<Redaction>()
  for position, case in @cases.value {
    if case.document == document and @decisions[position] is :hidden(label) {
      list.append(redactions_for(case, label, text))
    }
  }

  list
}

// Whether every case is decided, and `contents` is what that makes of this document's text.
pub spec fn Queue.is_copy(self, contents: [u8], document: Size, text: [u8]) -> Bool {
  @redactions(document, text) is some(list) and contents == redaction.copy_of(text, list, text.size)
}

// What any start of the text becomes has as many line and page breaks as it had. So a copy has its
// original's lines, and each byte that isn't hidden is on the same one.
pub proof fn lines_are_kept(decided: Queue, document: Size, text: [u8], ending: u8, size: Size) {
  require ending is '\n' | '\r' | '\u{c}' and size <= text.size
  claim if decided.redactions(document, text) is some(list) {
    redaction.copy_of(text, list, size).count(byte => byte == ending)
      == text[..size].count(byte => byte == ending)
  }

  if decided.redactions(document, text) is some(list) {
    redaction.count_is_kept(text, list, ending, size)
  }
}
