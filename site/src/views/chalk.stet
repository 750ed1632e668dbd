// Chalk handwriting. The letters are single strokes, so they look the same on every machine and
// can be drawn as if by hand.

const letter_height = 14
const letter_gap = 4

data Glyph { width: Int, strokes: Literal }

table glyph(letter: u8) -> Glyph {
  'a'  => Glyph { width: 10, strokes: "M0 14L5 0L10 14M2 9.5H8.4" }
  'b'  => Glyph { width: 8, strokes: "M0 14V0C9 0 9 6.5 2 6.5C10.5 6.5 10.5 14 0 14" }
  'c'  => Glyph { width: 9, strokes: "M9 2C5 -2 0 1 0 7S5 16 9 12" }
  'd'  => Glyph { width: 9, strokes: "M0 0V14C12 14 12 0 0 0" }
  'e'  => Glyph { width: 7, strokes: "M7 0L0 .3V14L7.4 13.7M0 7H6" }
  'f'  => Glyph { width: 7, strokes: "M7.4 0L0 .3V14M0 7H6" }
  'g'  => Glyph { width: 10, strokes: "M9 2C5 -2 0 1 0 7C0 16 10 16 10 8H5.5" }
  'h'  => Glyph { width: 8, strokes: "M0 0V14M8 0V14M0 7.2L8 6.8" }
  'i'  => Glyph { width: 4, strokes: "M0 0H4M2 0V14M0 14H4" }
  'j'  => Glyph { width: 7, strokes: "M7 0V10C7 15.5 0 15.5 0 10.5" }
  'k'  => Glyph { width: 8, strokes: "M0 0V14M8 0L0 8M2.5 6L8.4 14" }
  'l'  => Glyph { width: 7, strokes: "M0 0V14L7 13.7" }
  'm'  => Glyph { width: 12, strokes: "M0 14L1 0L6 10L11 0L12 14" }
  'n'  => Glyph { width: 9, strokes: "M0 14V0L9 14V0" }
  'o'  => Glyph { width: 10, strokes: "M5.5 0C-1.5 0 -2 14 5 14S11.5 0 4.5 .3" }
  'p'  => Glyph { width: 8, strokes: "M0 14V0C10.5 -.5 10.5 8.5 0 8" }
  'r'  => Glyph { width: 8, strokes: "M0 14V0C10 -.5 10 7.5 1.5 7.5L8.4 14" }
  's'  => Glyph { width: 8, strokes: "M7.6 1.5C3 -2.5 -4 3.5 4 7S4.5 16.5 0 12.3" }
  't'  => Glyph { width: 9, strokes: "M0 .3L9 0M4.5 .2V14" }
  'u'  => Glyph { width: 9, strokes: "M0 0V9C0 15.7 9 15.7 9 9V0" }
  'v'  => Glyph { width: 10, strokes: "M0 0L5 14L10 0" }
  'w'  => Glyph { width: 14, strokes: "M0 0L3.5 14L7 3L10.5 14L14 0" }
  'z'  => Glyph { width: 8, strokes: "M0 0H8L0 14H8.4" }
  else => Glyph { width: 4, strokes: "" }
}

fn width_of(letters: [u8]) -> Int { letters.sum(letter => glyph(letter).width + letter_gap) }

// Lower-case text, chalked in capitals around the origin of an SVG drawing.
pub view Lettering(text: Str) {
  live left = (letter_gap - width_of(text.bytes)) / 2

  <g class="lettering">
    for at, letter in text.bytes key at {
      x = @left + width_of(text.bytes[..at])
      tilt = (Int(letter) * 5 + at * 3) % 7 - 3
      <path
        d={glyph(letter).strokes}
        pathLength="1"
        transform="translate({x} {-letter_height / 2}) rotate({tilt} 4 7)"
        style.animation-delay="{at * 60}ms"
      />
    }
  </g>
}

// The same among HTML, where it's as tall as the text around it.
pub view Chalk(text: Str) {
  live width = width_of(text.bytes) + 2

  <svg class="chalk" viewBox="{-@width / 2} -10 {@width} 20" aria-hidden="true">
    <Lettering text={text}/>
  </svg>
  <span class="sr-only">{text}</span>
}

// With this, allowed and forbidden differ by more than their color.
pub view TickOrCross(is_allowed: Bool) {
  <svg class="tick-or-cross" viewBox="-9 -9 18 18" aria-hidden="true">
    <path d={if is_allowed { "M-6 0L-2 5L7 -6" } else { "M-5 -5L5 5M5 -5L-5 5" }}/>
  </svg>
}

pub fn label(is_allowed: Bool) -> Literal {
  if is_allowed { "allowed" } else { "forbidden" }
}
