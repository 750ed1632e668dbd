// Each misunderstanding is a star, which goes out when a chalked word rules it out.
import ./misunderstandings { Misunderstanding }
import ./words { Word }

// A star goes by its place among all `total`, which are in the order that he thinks of them. `lit`
// has those that are left, and `falling` those that the last word put out.
pub data Stars { total: Size, lit: List<Int>, falling: List<Int> }

pub fn Stars.new(all: [Misunderstanding], chalked: [Word]) -> Stars {
  claim every place, it in all { result.lit.has(place) == it.survives(chalked) }

  all_but_last = chalked[..max(chalked.size - 1, 0)]
  var lit = List<Int>(), falling = List<Int>()
  for place, it in all {
    if it.survives(chalked) {
      lit.push(place)
    } else if it.survives(all_but_last) {
      falling.push(place)
    }
  }

  Stars { total: all.size, lit, falling }
}
