// The night sky has a star for each misunderstanding. As they go out, it dawns on the visitor.
import ../rules/stars { Stars }

// From 0, at midnight, to 1. It's on a log scale, since the first word often puts out half the
// stars, and the last few are the hard ones.
pub fn daylight(left: Int, total: Int) -> F64 {
  if left == 0 { 1.0 } else { 0.7 * (1.0 - F64(left + 1).ln() / F64(total + 1).ln()) }
}

// The stars lie on a sunflower's spiral, which spreads any number of them evenly. They're shaken a
// little so that the spiral doesn't show, and thin out toward the edge.
fn position(index: Int) -> Text {
  n = F64(index + 1)
  angle = n * 2.39996 + 0.3 * (n * 12.9898).sin()
  radius = fraction(n * 0.754878).pow(0.62)
  x = 410.0 + 350.0 * radius * angle.cos()
  y = 61.0 + 52.0 * radius * angle.sin() - 10.0 * radius * angle.cos()
  "{x.to_fixed(1)} {y.to_fixed(1)}"
}

fn fraction(number: F64) -> F64 { number - number.floor() }

// There may be thousands of stars, so they share a path, in which each is a dot.
fn dots(indexes: [Int]) -> Text { indexes.map(index => "M{position(index)}h0").join("") }

// The few that he'll think of next shine brightest.
const bright_count = 12

// The stars fall afresh whenever `word_count` changes.
pub view Starfield(stars: Stars, word_count: Int) {
  live bright = stars.lit[..min(bright_count, stars.lit.size)].map(index => index)

  <svg class="stars" viewBox="0 0 760 260" aria-hidden="true">
    <path
      class="faint-stars"
      class.crowded={stars.lit.size > 300}
      d={dots(stars.lit[@bright.size..])}
    />
    <path class="falling-stars" key={word_count} d={dots(stars.falling)}/>
    for index in @bright {
      <g transform="translate({position(index)})">
        <path
          class="bright-star"
          d="M0 -7Q1 -1 7 0Q1 1 0 7Q-1 1 -7 0Q-1 -1 0 -7"
          style.animation-delay="{-index * 700 % 3000}ms"
        />
      </g>
    }
  </svg>
}

pub view Backdrop(daylight: F64) {
  <div class="backdrop" style.--daylight={daylight} aria-hidden="true">
    <div class="dawn"></div>
    <div class="day" class.risen={daylight >= 1.0}></div>
    <svg class="town">
      <pattern id="houses" width="420" height="70" patternUnits="userSpaceOnUse">
        <path
          class="roofs"
          d="M0 70V38L26 18L52 38V30H60V20H68V30H104V44H118V26L140 10L150 17V8H157V22L162 26V58H188V50C166 52 170 22 190 22S214 52 193 50V58H220V34L236 22H276L292 34V46H304V24L318 0L332 24V42H350V32L378 16L406 32V48H420V70Z"
        />
        <path
          class="windows"
          d="M22 44h8v10h-8zM86 40h8v10h-8zM136 30h8v10h-8zM242 42h8v10h-8zM262 42h8v10h-8zM374 38h8v10h-8z"
        />
      </pattern>
      <rect width="100%" height="70" fill="url(#houses)"/>
    </svg>
  </div>
}
