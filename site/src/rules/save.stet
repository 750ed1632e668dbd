// All that's remembered between visits, and how much of it can be read back.
import json { Json }
import ./rule { Rule }
import ./secrets { secret_with_code }
import ./slate { Move, Slate }
import ./topic { Topic }

// The slates are kept by each secret's code, so they don't depend on the lessons' order. `smudged`
// has the names of whatever couldn't be read, which the next save leaves out.
pub data Progress { slates: Map<Text, Slate> = Map(), smudged: Set<Text> = Set() }
pub Progress is Json { skip smudged }

// A save whose slates are still to be read.
data Unread { slates: json.RawJson }
Unread is Json

// This is none if the text can't be split into slates at all. A name that no version of the page
// has written is damage, since skipping it would lose what it stood for with nobody told.
pub fn read_save(text: Str) -> Progress? {
  unread = try json.try_decode<Unread>(text)
  if not unread.slates.text().starts_with("\{") { return none }
  if read_strictly<Progress>(text) is some(whole) and whole.slates.keys().all(names_a_secret) {
    return whole
  }

  var progress = Progress {}, parts = json.Parts.of(unread.slates.text())
  while parts.next_member() is some((code, written)) {
    // If a code comes twice, there's no telling which slate is really its own.
    is_repeated = progress.slates.swap_remove(code) is not none or progress.smudged.has(code)
    match read_strictly<Slate>(written) {
      some(slate) if names_a_secret(code) and not is_repeated => progress.slates[code] = slate
      else => _ = progress.smudged.add(code)
    }
  }

  var outermost = json.Parts.of(text)
  while outermost.next_member() is some((name, _)) {
    if name != "slates" { progress.smudged.add(name) }
  }

  progress
}

fn read_strictly<T: Json + Owned>(text: Str) -> T? {
  json.decode_strict<T>(text) catch _ { none }
}

fn names_a_secret(name: Str) -> Bool { secret_with_code(name) is not none }

pub fn Progress.slate_of(self, secret: Rule) -> Slate { @slates.get(secret.code()) else Slate() }

// If the save is smudged, fills in the slates that it lacks and `known` still has.
pub fn Progress.mend(edit self, known: Progress) {
  claim every code, slate in old @slates { @slates.get(code) == slate }
  claim (old @smudged).is_empty()
    or every code, slate in known.slates { (old @slates).has(code) or @slates.get(code) == slate }

  if @smudged.is_empty() { return }
  for code, slate in known.slates {
    if @slates.has(code) { continue }
    @slates[code] = slate

    // If its code isn't among the smudges, then that's what was misspelled.
    if not @smudged.swap_remove(code) {
      if @smudged.keys().first_where(name => not names_a_secret(name)) is some(misspelled) {
        _ = @smudged.swap_remove(misspelled)
      }
    }
  }
}

pub fn Progress.play(edit self, topic: Topic, move: Move, is_telescope_on: Bool) {
  // A move never changes another secret's slate.
  claim every code: Text {
    code == topic.secret.code() or @slates.get(code) == (old @slates).get(code)
  }

  @slates.get_or_insert(topic.secret.code(), Slate()).play(topic, move, is_telescope_on)
}

pub fn Progress.help(edit self, secret: Rule) {
  // Help marks this secret's squares, and changes nothing else that's kept.
  claim @slate_of(secret).is_helped_version_of(old @slate_of(secret))
  claim every code: Text {
    code == secret.code() or @slates.get(code) == (old @slates).get(code)
  }

  @slates.get_or_insert(secret.code(), Slate()).help()
}
