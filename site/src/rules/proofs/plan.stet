// The lemmas behind the search and the hints.
part of plan

// No list of at most `limit` words that meets the sets has one of those that were tried.
spec fn leads_nowhere(sets: [WordSet], tried: WordSet, limit: Int) -> Bool {
  every words: List<Word> {
    if words.size <= limit and are_met(sets, words) {
      every word in words { not tried.has(word) }
    }
  }
}

// If a short enough list had `word`, the rest of it would meet the unmet sets with one word fewer.
proof fn can_be_dropped(
  sets: [WordSet],
  tried: WordSet,
  word: Word,
  unmet: [WordSet],
  limit: Int,
  words: List<Word>,
) {
  require unmet == sets.filter(set => not set.has(word)).map(set => set.without(tried))
  require needs_more_than(unmet, limit - 1) and leads_nowhere(sets, tried, limit)
  require words.size <= limit and are_met(sets, words)
  claim not words.has(word)

  others = words.filter(other => other != word)
  prove every other in words { not tried.has(other) }
  prove are_met(unmet, others)
  prove others.size > limit - 1
}

// Every start of a short enough lesson is on track, so a finished lesson gets no hint to rub out.
proof fn start_is_on_track(all: [Misunderstanding], chalked: [Word], count: Int, fewest: Int) {
  require 0 <= count <= chalked.size
  claim if are_ruled_out(all, chalked) and chalked.size <= fewest {
    is_on_track(all, chalked[..count], fewest)
  }

  prove chalked[..count] + chalked[count..] == chalked
}

// Chalking the first of the words that would finish a lesson leaves the others to finish it.
proof fn can_take_first(all: [Misunderstanding], chalked: [Word], rest: [Word], fewest: Int) {
  require rest.size > 0 and is_finished_by(all, chalked, rest, fewest)
  claim is_on_track(all, chalked + [rest[0]], fewest)

  prove chalked + [rest[0]] + rest[1..] == chalked + rest

  // This names the words that finish it, which the prover is slow to find by itself.
  prove is_finished_by(all, chalked + [rest[0]], rest[1..], fewest)
}
