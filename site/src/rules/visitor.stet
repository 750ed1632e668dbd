// How the visitor guesses. Nothing in this file is ever given the secret: he has only the examples.
import ./rule { Clause, Rule, every_clause }
import ./words { Word }

pub data Example { word: Word, is_allowed: Bool }

pub fn fits(rule: Rule, examples: [Example]) -> Bool {
  claim result == every example in examples { rule.allows(example.word) == example.is_allowed }

  examples.all(example => rule.allows(example.word) == example.is_allowed)
}

// Every rule that can be phrased. Among equally simple ones, the visitor prefers the earlier.
pub fn every_rule() -> List<Rule> {
  claim every rule: Rule { result.has(rule) }
  claim is_in_order(result)

  clauses = every_clause()
  var rules: List<Rule> = [:anything, :nothing]
  for at, first in clauses {
    invariant every done in clauses[..at] { has_all_from(rules, done) }
    invariant is_in_order(rules) and every rule in rules { rule.place().0 < at }

    rules += rules_from(first)
  }

  prove every rule: Rule { rules.has(rule) } by { is_listed(rules, rule) }
  rules
}

spec fn is_in_order(rules: [Rule]) -> Bool {
  every later in 0..rules.size {
    every earlier in 0..later { rules[earlier].place() < rules[later].place() }
  }
}

proof fn is_listed(rules: [Rule], rule: Rule) {
  require rules.has(:anything) and rules.has(:nothing)
  require every first: Clause { has_all_from(rules, first) }
  claim rules.has(rule)

  match rule {
    :just(first) | :both(first, _) | :either(first, _) => prove has_all_from(rules, first)
    else => {}
  }
}

spec fn has_all_from(rules: [Rule], first: Clause) -> Bool {
  rules.has(:just(first)) and every second: Clause {
    rules.has(:both(first, second)) and rules.has(:either(first, second))
  }
}

// The rules that begin with this clause.
fn rules_from(first: Clause) -> List<Rule> {
  claim has_all_from(result, first)
  claim is_in_order(result) and every rule in result { rule.place().0 == first.place() }

  clauses = every_clause()
  var rules: List<Rule> = [:just(first)]
  rules += clauses.map(second => Rule.both(first, second))
  rules += clauses.map(second => Rule.either(first, second))
  rules
}

// The simplest rule that fits every example, or none if no rule does.
pub fn guess_from(examples: [Example]) -> Rule? {
  claim if result is some(guess) { fits(guess, examples) }
  claim every other: Rule {
    if fits(other, examples) { result is some(guess) and guess.fuss() <= other.fuss() }
  }

  claim every other: Rule {
    if fits(other, examples) and result is some(guess) {
      guess == other or guess.comes_before(other)
    }
  }

  every_rule().filter(rule => fits(rule, examples)).min_by(rule => rule.fuss())
}
