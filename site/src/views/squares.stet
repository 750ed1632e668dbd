// The hopscotch court, with an example in each square that's been used.
import ../rules/court { square_count }
import ../rules/slate { Washed }
import ../rules/telescope { Sighting, Sightings }
import ../rules/visitor { Example }
import ../rules/words { Word }
import ./chalk { Chalk, TickOrCross, label }

const outlines: List<Literal> = [
  "M2 3Q50 0 99 2Q97 22 98 43Q50 41 1 42Q4 22 3 0",
  "M1 2Q50 4 98 1Q100 22 97 42Q50 44 2 41Q0 22 2 1",
  "M0 2Q50 1 98 3Q97 22 99 41Q50 43 3 43Q1 22 2 0",
]

// `tallies` says how many misunderstandings each example has ruled out. `washed` is what can be put
// back.
pub view Squares(
  examples: [Example],
  tallies: [Int],
  sightings: Sightings?,
  washed: Washed?,
  on.rub_out: Word,
  on.wash,
  on.put_back: Washed,
) {
  <section class="court" aria-label="Your squares">
    <ol tabindex="-1">
      for at in 0..square_count {
        // The squares climb the page as they would a pavement: one, then two side by side.
        <li class="place-{at % 3}" style.--row={1 + at / 3 * 2 + min(at % 3, 1)}>
          <svg class="outline" viewBox="0 0 100 44" preserveAspectRatio="none" aria-hidden="true">
            <path d={outlines[(at + at / 3) % outlines.size]}/>
          </svg>
          if examples.get(at) is some(example) {
            <Chalked
              key={example.word}
              example={example}
              tally={tallies[at]}
              sighting={sightings?.get(example.word)}
              on.click={on.rub_out(example.word)}
            />
          } else {
            <span class="square-number" aria-hidden="true">{at + 1}</span>
          }
        </li>
      }
    </ol>
    // One button does both, so it keeps the keyboard's focus.
    <button
      class="ghost small"
      disabled={examples.is_empty() and washed is none}
      on.click={if washed is some(words) { on.put_back(words) } else { on.wash() }}
    >
      if washed is none { "Wash it all away" } else { "Put them back" }
    </button>
  </section>
}

view Chalked(example: Example, tally: Int, sighting: Sighting?, ...button) {
  live tip = sighting?.description()
    else "Ruled out {tally.with_noun("misunderstanding", "misunderstandings")}."

  <button
    class="plain example {label(example.is_allowed)}"
    aria-label="Rub out {example.word.name}, {label(example.is_allowed)}"
    aria-description={sighting?.description()}
    data-tip="{@tip} Click to rub it out."
    ...
  >
    <span class="tally" class.sighted={sighting is not none}>
      <TickOrCross is_allowed={example.is_allowed}/>
      if sighting is some(seen) { {seen.figure()} } else { "{tally.with_commas()} ★" }
    </span>
    <Chalk text={example.word.name}/>
  </button>
}
