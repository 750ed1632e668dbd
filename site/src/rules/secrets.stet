// The secrets that a player may make up, or be sent in a link.
import ./features { Feature }
import ./rule { Clause, Rule, every_clause, has, lacks }
import ./words { Word }

pub fn spelling_clauses() -> List<Clause> {
  every_clause()
    .filter(clause => clause.feature.is_spelling())
    .sorted_by(clause => Int(clause.feature))
}

// A secret has to be about spelling, and has to allow some words and forbid others.
pub fn is_playable(secret: Rule) -> Bool {
  is_about_spelling = match secret {
    :anything | :nothing => false
    :just(clause) => clause.feature.is_spelling()
    :both(first, second) | :either(first, second) =>
      first.feature.is_spelling() and second.feature.is_spelling()
  }

  is_about_spelling
    and Word.all.any(word => secret.allows(word))
    and Word.all.any(word => not secret.allows(word))
}

// This takes the code apart, since a save may have thousands to look up.
pub fn secret_with_code(code: Str) -> Rule? {
  secret: Rule = if code.cut_text("-and-") is (first, some(second)) {
    :both(try clause_with_code(first), try clause_with_code(second))
  } else if code.cut_text("-or-") is (first, some(second)) {
    :either(try clause_with_code(first), try clause_with_code(second))
  } else {
    :just(try clause_with_code(code))
  }

  if is_playable(secret) { secret } else { none }
}

fn clause_with_code(code: Str) -> Clause? {
  if code.strip_prefix("not-") is some(name) { return lacks(try Feature.from_name(name)) }
  has(try Feature.from_name(code))
}
