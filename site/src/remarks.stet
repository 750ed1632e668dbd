// What the visitor says on meeting each word.
import ./rules/words { Word }

pub table remark_on(word: Word) -> Str {
  :acorn   => "An acorn! It wears a hat, so we are practically related."
  :alarm   => "An alarm. Should I be?"
  :ant     => "An ant. I had assumed that they were in charge here."
  :apple   => "An apple. I'm told they repel doctors."
  :attic   => "An attic, where you keep the things you've thrown away."
  :balloon => "A balloon. You gift-wrap your breath? How generous."
  :banana  => "A banana. I tried one as a telephone, with no success."
  :banjo   => "A banjo. We heard it from orbit."
  :bee     => "A bee. One gave me a very pointed welcome."
  :bell    => "A bell. Now, that does ring something."
  :bib     => "A bib: a cape for those who fly backwards."
  :cactus  => "A cactus. I shook its hand. Once."
  :cheese  => "Cheese. I have been to your moon, and I'm sorry to say…"
  :drum    => "A drum. Whatever did it do to deserve that?"
  :eel     => "An eel. All neck, and proud of it."
  :egg     => "An egg. I knocked, but nobody came."
  :emu     => "An emu. I understand that they won the war."
  :engine  => "An engine. Ours runs on compliments."
  :ewe     => "Ewe? Me? Oh, the sheep."
  :frog    => "A frog. The very image of my aunt."
  :giraffe => "A giraffe. We passed one on the way down."
  :goose   => "A goose. We were warned about those."
  :igloo   => "An igloo. I was asked not to light the stove again."
  :iguana  => "An iguana. We talked for hours."
  :jam     => "Jam. I hear that your traffic is made of it."
  :kazoo   => "A kazoo! You do speak my language."
  :kettle  => "A kettle. It screams, and everyone is pleased."
  :kitten  => "A kitten. It has taken command of my saucer."
  :level   => "Level. I shall do my level best."
  :llama   => "A llama. It greeted me rather damply."
  :muffin  => "A muffin: cake that's allowed out in the morning."
  :newt    => "A newt. Is there an oldt?"
  :noon    => "Noon. At home we have four, and lunch at each."
  :oboe    => "An oboe. Is the duck in there all right?"
  :octopus => "An octopus. Oh, he's one of ours."
  :onion   => "An onion. Forgive me, I find them very moving."
  :ostrich => "An ostrich. Flying isn't for everyone."
  :otter   => "An otter. And where is the first one?"
  :owl     => "An owl. I keep telling it who."
  :parrot  => "A parrot. A parrot."
  :pie     => "Pie. I know it to nine million places."
  :pizza   => "Pizza. A fine design, but it flew poorly."
  :puddle  => "A puddle. My shoes and I have met several."
  :pup     => "A pup. It has buried my other monocle."
  :radar   => "Radar. I'd rather not discuss it."
  :sausage => "A sausage. I asked what was in it, and was advised not to."
  :snail   => "A snail. A fellow traveler, with his own ship."
  :sock    => "A sock. We have all of your other ones."
  :sofa    => "A sofa, where you bank your small coins."
  :soup    => "Soup. A warm pond, and one drinks it? Very well."
  :spinach => "Spinach. I felt that it was looking at me."
  :spoon   => "A spoon. There's an upside-down gentleman in it."
  :toad    => "A toad. A frog who has read the news."
  :toot    => "Toot. I assure you that it wasn't me."
  :trumpet => "A trumpet. Such musical plumbing!"
  :tuba    => "A tuba. I stayed in one on my first night."
  :turnip  => "A turnip. I always do, eventually."
  :walrus  => "A walrus. What a distinguished mustache."
  :wig     => "A wig. A hat in disguise!"
  :window  => "A window. I've been using those as doors."
}
