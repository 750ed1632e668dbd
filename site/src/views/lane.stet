// The row of test words, and the visitor hopping along it.
import ../hopping { Hop, Outcome, outcome }
import ../rules/trial { Step, test_word_count }
import ./chalk { Lettering, label }
import ./figure { Figure, Mood }

const lane_width = 760
const square_width = 116
const ground = 192

fn x_of(place: Int) -> Int {
  if place == 0 { return 46 }
  if place > test_word_count { return 712 }
  32 + place * square_width
}

// How far along the lane a place is, from 0 to 1.
pub fn share_of_lane(place: Int) -> F64 { F64(x_of(place)) / F64(lane_width) }

// `reached` is the last place where he has come down. A word's true label shows once he's passed
// it.
pub view Lane(steps: [Step], hop: Hop, reached: Int, mood: Mood) {
  <svg class="lane" viewBox="0 0 {lane_width} 260" role="group" aria-label="Test words">
    for at, step in steps key at {
      <g transform="translate({x_of(at + 1)} {ground})">
        <TestSquare key={step} step={step} is_passed={at < reached}/>
      </g>
    }
    <g transform="translate(0 {ground})" aria-hidden="true">
      <Hopper key={hop} hop={hop} mood={mood}/>
    </g>
  </svg>
}

view TestSquare(step: Step, is_passed: Bool) {
  live result = outcome(step.is_allowed, step.is_landed_on)
  live report = "{step.word.name}: {label(step.is_allowed)}, {@result.caption}"

  <g
    class="test-square outcome-{@result.name}"
    class.passed={is_passed}
    role="img"
    aria-label={if is_passed { @report } else { step.word.name }}
  >
    <path class="slab" d="M-50 -10Q0 -12 59 -10L51 36Q0 38 -59 36Z"/>
    if is_passed and @result == :splashed { <Puddle/> }
    <g class="test-word">
      <Lettering text={step.word.name}/>
    </g>
    if is_passed {
      <g class="caption">
        for at, word in @result.caption.words().list() key at {
          <g class="caption-word"><Lettering text={word}/></g>
        }
      </g>
    }
  </g>
}

// A forbidden square gives way under him.
view Puddle() {
  <path
    class="puddle"
    d="M-46 0C-40 -12 -14 -5 2 -8S56 -10 50 6S56 28 34 32S-6 30 -26 34S-60 26 -50 15S-50 6 -46 0Z"
  />
  for across in [-52, -33, -14, 18, 36, 55] {
    <circle class="drop" r="4.5" style.--across="{across}px" style.--up="{across.abs() - 85}px"/>
  }
}

view Hopper(hop: Hop, mood: Mood) {
  <g
    class="hopper"
    class.arriving={hop.length() == 0}
    class.somersault={hop.length() >= 4}
    style.--from="{x_of(hop.from)}px"
    style.--to="{x_of(hop.to)}px"
    style.--height="{-28 - 7 * hop.length()}px"
    style.--time="{hop.time().ms()}ms"
  >
    <path class="beam" d="M-12 -150H12L44 4Q0 14 -44 4Z"/>
    <ellipse class="shadow" rx="24" ry="5"/>
    <g class="leap"><g class="spin"><Figure mood={mood}/></g></g>
  </g>
  <g class="saucer" transform="translate({x_of(0)} -156)">
    <path class="dome" d="M-17 -3C-17 -26 17 -26 17 -3Z"/>
    <ellipse class="hull" rx="38" ry="9"/>
    <path class="portholes" d="M-22 0h0M-8 2h0M8 2h0M22 0h0"/>
  </g>
}
