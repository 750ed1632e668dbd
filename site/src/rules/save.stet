// All that's remembered between visits, and how much of it can be read back.
import json { Json }
import ./rule { Rule }
import ./slate { Move, Slate }

// The slates are kept by each secret's code, so they don't depend on the lessons' order. `smudged`
// has the codes of those that couldn't be read, which the next save leaves out.
pub data Progress { slates: Map<Text, Slate> = Map(), smudged: Set<Text> = Set() }
pub Progress is Json { skip smudged }

// A save whose slates are still to be read.
data Unread { slates: json.RawJson }
Unread is Json

// This is none if the text can't be split into slates at all.
pub fn read_save(text: Str) -> Progress? {
  if json.try_decode<Progress>(text) is some(whole) { return whole }
  salvage(text) catch _ { none }
}

// Reads each slate by itself. The options keep what's odd about one from stopping the rest.
fn salvage(text: Str) -> Progress {
  options = json.Options { allow_duplicates: true, keep_deeper_raw: true }
  slates = json.parse_with(json.decode<Unread>(text).slates.text(), options)
  var progress = Progress {}
  for entry in slates.root().entries() {
    // If a code comes twice, there's no telling which slate is really its own.
    is_repeated =
      progress.slates.swap_remove(entry.name) is not none or progress.smudged.has(entry.name)
    match json.try_decode<Slate>(entry.value.json()) {
      some(slate) if not is_repeated => progress.slates[entry.name] = slate
      else => _ = progress.smudged.add(entry.name)
    }
  }

  progress
}

pub fn Progress.slate_of(self, secret: Rule) -> Slate { @slates.get(secret.code()) else Slate() }

// Fills in the smudged slates that `known` still has.
pub fn Progress.mend(edit self, known: Progress) {
  claim every code, slate in old @slates { @slates.get(code) == slate }

  for code, slate in known.slates {
    if not @slates.has(code) and @smudged.swap_remove(code) { @slates[code] = slate }
  }
}

pub fn Progress.play(edit self, secret: Rule, move: Move) {
  // A move never changes another secret's slate.
  claim every code: Text {
    code == secret.code() or @slates.get(code) == (old @slates).get(code)
  }

  @slates.get_or_insert(secret.code(), Slate()).play(secret, move)
}
