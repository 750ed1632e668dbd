// All that's remembered between visits, and how much of it can be read back.
import json { Json }
import ./rule { Rule }
import ./slate { Move, Slate }
import ./topic { Topic }

// The slates are kept by each secret's code, so they don't depend on the lessons' order. `smudged`
// has the codes of those that couldn't be read, which the next save leaves out.
pub data Progress { slates: Map<Text, Slate> = Map(), smudged: Set<Text> = Set() }
pub Progress is Json { skip smudged }

// A save whose slates are still to be read.
data Unread { slates: json.RawJson }
Unread is Json

// This is none if the text can't be split into slates at all.
pub fn read_save(text: Str) -> Progress? {
  if json.try_decode<Progress>(text) is some(whole) { return whole }
  unread = try json.try_decode<Unread>(text)
  if not unread.slates.text().starts_with("\{") { return none }

  var progress = Progress {}, parts = json.Parts.of(unread.slates.text())
  while parts.next_member() is some((code, written)) {
    // If a code comes twice, there's no telling which slate is really its own.
    is_repeated = progress.slates.swap_remove(code) is not none or progress.smudged.has(code)
    match json.try_decode<Slate>(written) {
      some(slate) if not is_repeated => progress.slates[code] = slate
      else => _ = progress.smudged.add(code)
    }
  }

  progress
}

pub fn Progress.slate_of(self, secret: Rule) -> Slate { @slates.get(secret.code()) else Slate() }

// Fills in the smudged slates that `known` still has.
pub fn Progress.mend(edit self, known: Progress) {
  claim every code, slate in old @slates { @slates.get(code) == slate }

  for code, slate in known.slates {
    if not @slates.has(code) and @smudged.swap_remove(code) { @slates[code] = slate }
  }
}

pub fn Progress.play(edit self, topic: Topic, move: Move, is_telescope_on: Bool) {
  // A move never changes another secret's slate.
  claim every code: Text {
    code == topic.secret.code() or @slates.get(code) == (old @slates).get(code)
  }

  @slates.get_or_insert(topic.secret.code(), Slate()).play(topic, move, is_telescope_on)
}

pub fn Progress.help(edit self, secret: Rule) {
  // Help marks this secret's squares, and changes nothing else that's kept.
  claim @slate_of(secret).is_helped_version_of(old @slate_of(secret))
  claim every code: Text {
    code == secret.code() or @slates.get(code) == (old @slates).get(code)
  }

  @slates.get_or_insert(secret.code(), Slate()).help()
}
