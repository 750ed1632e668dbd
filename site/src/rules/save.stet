// All that's remembered between visits, and how much of it can be read back.
import json { Json }
import ./rule { Rule }
import ./secrets { secret_with_code }
import ./slate { Move, Slate }
import ./topic { Topic }

// Where every version of the page keeps the save, in the browser's local storage.
pub const save_key = "hopscotch"

// The slates are kept by each secret's code, so they don't depend on the lessons' order. `smudged`
// has the names of whatever couldn't be read, which the next save leaves out.
pub data Progress { slates: Map<Text, Slate> = Map(), smudged: Set<Text> = Set() }
pub Progress is Json { skip smudged }

// A save whose slates are still to be read.
data Unread { slates: json.RawJson }
Unread is Json

// This is none if the text can't be split into slates at all. A name that no version of the page
// has written is damage, since skipping it would lose what it stood for with nobody told.
pub fn read_save(text: Str) -> Progress? {
  unread = try json.try_decode<Unread>(text)
  if not unread.slates.text().starts_with("\{") { return none }
  if read_whole(text) is some(whole) { return whole }

  var progress = read_each_slate(unread.slates.text())
  for name in stray_names_in(text) { progress.smudged.add(name) }
  progress
}

// This is none if anything is damaged. `read_each_slate` would get the same from a sound save, but
// it's by this read that stet knows Progress for a saved type, and checks changes to it.
fn read_whole(text: Str) -> Progress? {
  whole = try read_strictly<Progress>(text)
  if whole.slates.keys().all(names_a_secret) { whole } else { none }
}

// Reads the slates one at a time, so that damage to one costs only that one.
fn read_each_slate(slates: Str) -> Progress {
  var progress = Progress {}, parts = json.Parts.of(slates)
  while parts.next_member() is some((code, written)) {
    // If a code comes twice, there's no telling which slate is really its own.
    is_repeated = progress.slates.swap_remove(code) is not none or progress.smudged.has(code)
    match read_strictly<Slate>(written) {
      some(slate) if names_a_secret(code) and not is_repeated => progress.slates[code] = slate
      else => _ = progress.smudged.add(code)
    }
  }

  progress
}

// The names that stand beside "slates".
fn stray_names_in(text: Str) -> List<Text> {
  var strays = List<Text>(), parts = json.Parts.of(text)
  while parts.next_member() is some((name, _)) {
    if name != "slates" { strays.push(name) }
  }

  strays
}

fn read_strictly<T: Json + Owned>(text: Str) -> T? {
  json.decode_strict<T>(text) catch _ { none }
}

fn names_a_secret(name: Str) -> Bool { secret_with_code(name) is not none }

pub fn Progress.slate_of(self, secret: Rule) -> Slate { @slates.get(secret.code()) else Slate() }

// If the save is smudged, fills in the slates that it lacks and `known` still has, so that their
// smudges no longer count.
pub fn Progress.mend(edit self, known: Progress) {
  claim every code, slate in old @slates { @slates.get(code) == slate }
  claim (old @smudged).is_empty()
    or every code, slate in known.slates { (old @slates).has(code) or @slates.get(code) == slate }

  if @smudged.is_empty() { return }
  @smudged = smudges_left(@smudged, known.slates.keys().filter(code => not @slates.has(code)))
  for code, slate in known.slates {
    if not @slates.has(code) { @slates[code] = slate }
  }
}

// The smudges that still stand for a loss, once the slates with these codes are back.
fn smudges_left(take smudged: Set<Text>, restored: [Text]) -> Set<Text> {
  for code in restored {
    if smudged.swap_remove(code) { continue }

    // Its code isn't among them, so that's what was misspelled. It doesn't matter which name it
    // became, since the player is told only whether any smudge is left.
    misspelled = smudged.keys().first_where(name => not names_a_secret(name)) else continue
    _ = smudged.swap_remove(misspelled)
  }

  smudged
}

pub fn Progress.play(edit self, topic: Topic, move: Move, is_telescope_on: Bool) {
  // A move never changes another secret's slate.
  claim every code: Text {
    code == topic.secret.code() or @slates.get(code) == (old @slates).get(code)
  }

  @slates.get_or_insert(topic.secret.code(), Slate()).play(topic, move, is_telescope_on)
}

pub fn Progress.help(edit self, secret: Rule) {
  // Help marks this secret's squares, and changes nothing else that's kept.
  claim @slate_of(secret).is_helped_version_of(old @slate_of(secret))
  claim every code: Text {
    code == secret.code() or @slates.get(code) == (old @slates).get(code)
  }

  @slates.get_or_insert(secret.code(), Slate()).help()
}
