// Rubbing out the spare words all at once.
import ./court { Court }
import ./misunderstandings { Misunderstanding }
import ./telescope { sighting_of }
import ./words { Word }

// The words on which the telescope shows "spare", in their order.
pub fn spares_among(chalked: [Word], all: [Misunderstanding]) -> List<Word> {
  chalked.filter(word => sighting_of(word, all, chalked) is :spare)
}

// Two words may each be spare only while the other is there, so each is looked at again in its
// turn, and the earlier one stays. `shown` has those that the player saw as spare, and no other
// goes, even if another tab has changed the squares since.
pub fn without_spares(court: Court, shown: [Word], all: [Misunderstanding]) -> Court {
  var tidied = court
  for word in shown.reversed() {
    if sighting_of(word, all, tidied.words) is :spare { tidied.rub_out(word) }
  }

  tidied
}
