// Each misunderstanding is a star, which goes out when a chalked word rules it out.
import ./misunderstandings { Misunderstanding }
import ./words { Word }

// `left` has the misunderstandings that are left, in the order that he thinks of them. `lit` has
// their places among all `total`, and `falling` has the places of those that the last word put out.
pub data Stars { total: Size, left: List<Misunderstanding>, lit: List<Int>, falling: List<Int> }

pub fn Stars.new(all: [Misunderstanding], chalked: [Word]) -> Stars {
  claim result.left == all.filter(it => it.survives(chalked))

  all_but_last = chalked[..max(chalked.size - 1, 0)]
  var left = List<Misunderstanding>(), lit = List<Int>(), falling = List<Int>()
  for place, it in all {
    if it.survives(chalked) {
      left.push(it)
      lit.push(place)
    } else if it.survives(all_but_last) {
      falling.push(place)
    }
  }

  Stars { total: all.size, left, lit, falling }
}
