// The secrets that a player may make up, or be sent in a link.
import ./rule { Clause, Rule, every_clause }
import ./visitor { every_rule }
import ./words { Word }

pub fn spelling_clauses() -> List<Clause> {
  every_clause()
    .filter(clause => clause.feature.is_spelling())
    .sorted_by(clause => Int(clause.feature))
}

// A secret has to be about spelling, and has to allow some words and forbid others.
pub fn is_playable(secret: Rule) -> Bool {
  is_about_spelling = match secret {
    :anything | :nothing => false
    :just(clause) => clause.feature.is_spelling()
    :both(first, second) | :either(first, second) =>
      first.feature.is_spelling() and second.feature.is_spelling()
  }

  is_about_spelling and 0 < Word.all.count(word => secret.allows(word)) < Word.all.size
}

pub fn secret_with_code(code: Str) -> Rule? {
  secret = try every_rule().first_where(rule => rule.code() == code)
  if is_playable(secret) { secret } else { none }
}
