import ./fixtures { save_text, slate_text }
import ./rule { has, lacks }
import ./secrets { is_playable }
import ./syllabus { syllabus }
import ./visitor { every_rule }

test "a damaged save is split where JSON says, however it's spaced or quoted" {
  save = read_save(` { "slates" : { "even" : "},\"" , "long" : { "best" : 2 } } , "more" : 1 } `)
    else panic("it should be split")
  expect save.slates.keys() == ["long"] and save.slates.get("long")?.best == 2
  expect save.smudged == Set.of(["even", "more"])
}

fn every_secrets_code() -> List<Text> { every_rule().filter(is_playable).map(rule => rule.code()) }

// Two of its secrets' names are a letter apart, and others are a letter from one that isn't there.
fn sample() -> Progress {
  var progress = Progress {}
  progress.play(syllabus[0], :chalk(:banana), false)
  progress.play(syllabus[0], :chalk(:acorn), false)
  progress.play(syllabus[6], :chalk(:sofa), true)
  progress.help(:just(has(:has_a)))
  progress.help(:just(has(:has_e)))
  progress.help(:either(lacks(:has_t), has(:short)))
  progress
}

// The name with one letter dropped, changed or added.
fn misspellings(name: Str) -> List<Text> {
  var all = List<Text>()
  for at in 0..=name.size {
    rest = name[min(at + 1, name.size)..]
    all.push("{name[..at]}{rest}")
    for letter in "aeoz_-A ".chars {
      all += ["{name[..at]}{letter}{rest}", "{name[..at]}{letter}{name[at..]}"]
    }
  }

  all.filter(other => other != name)
}

test "whichever name is misspelled, a new page is told, and an open one loses nothing" {
  set_time_limit(120s)
  (known, secrets) = (sample(), Set.of(every_secrets_code()))
  text = json.encode(known)
  for end in 0..text.size {
    if not text[end..].starts_with(`":`) { continue }
    start = (text[..end].find_last('"') else panic("a name is in quotes")) + 1
    for name in misspellings(text[start..end]) {
      // That's a believable save.
      if secrets.has(name) and not known.slates.has(name) { continue }

      found = read_save("{text[..start]}{name}{text[end..]}")
      expect (found is none) == (text[start..end] == "slates")
      var save = found else continue

      // Only the lesson with that name goes, and another if the name is now that one's.
      expect not save.smudged.is_empty()
      expect save.slates.all((code, slate) => known.slates.get(code) == slate)
      expect known.slates.size - save.slates.size == if known.slates.has(name) { 2 } else { 1 }
      save.mend(known)
      expect save == known
    }
  }
}

test "a name that's spelled like a secret's is still damage if nobody could have played it" {
  code = each("food", "anything", "short-and-long", "double-and-", "short-or-even-or-double", "")
  save = read_save(json.fill(`{"slates":?}`, Map.of([code], it => (Text(it), Slate()))))
  expect save?.smudged == Set.of([Text(code)]) and save?.slates.size == 0
}

test "what each earlier version saved loads whole, for every secret" {
  set_time_limit(120s)
  (more, best, stamp, is_helped, has_rosette) = each<(Str, Size?, u32, Bool, Bool)>(
    ("", none, 0, false, false),
    (`"best":2`, 2, 0, false, false),
    (`"best":2,"stamp":7`, 2, 7, false, false),
    (`"best":2,"stamp":7,"is_helped":true`, 2, 7, true, false),
    (`"best":2,"stamp":7,"is_helped":false,"has_rosette":true`, 2, 7, false, true),
  )

  codes = every_secrets_code()
  text = save_text(codes.map(code => (code, slate_text("ant bee", more: more))))
  save = read_save(text) else panic("it should be read")
  expect save.smudged.is_empty() and save.slates.keys() == codes and codes.size == 3776
  for _, it in save.slates {
    expect it.court.words == [:ant, :bee] and it.best == best and it.stamp == stamp
    expect (it.is_helped, it.has_rosette) == (is_helped, has_rosette)
  }
}
