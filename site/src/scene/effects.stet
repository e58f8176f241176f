// What's drawn over the carousel while a deed is acted out.
import ../rules/board { Event }
import ../rules/chute { Metal }
import ../rules/seating { Rider }
import ./layout { Spot, cosine, sine }
import ./motion { Act, eased }

// Where the rings come out of the dispenser's arm.
const mouth = "translate(639 229)"

type Occasion = peek | swap | stay | iron | brass | fumble | let_go

// A remark depends only on the public deed, so it can't give away what was seen.
table remark(occasion: Occasion, rider: Rider) -> Str {
  :peek   | :mabel  => "Just a peek, dears."
  :peek   | :otto   => "Let's have a look!"
  :peek   | :vesper => "A peek… how curious."
  :peek   | :you    => "Let me see…"
  :swap   | :mabel  => "Swap with me, dear."
  :swap   | :otto   => "Budge over!"
  :swap   | :vesper => "I simply prefer this horse."
  :swap   | :you    => "Trade you!"
  :stay   | _       => "I'll stay."
  :iron   | :otto   => "Bah, iron."
  :iron   | _       => "Iron."
  :brass  | :mabel  => "Brass, as I reckoned."
  :brass  | :otto   => "BRASS! Ha ha!"
  :brass  | :vesper => "Brass? For me?"
  :brass  | :you    => "Brass!"
  :fumble | :otto   => "Blast! Fumbled!"
  :fumble | :vesper => "I meant to fumble."
  :fumble | _       => "Fumbled!"
  :let_go | _       => "I'll let it go by."
}

fn occasion_of(event: Event) -> Occasion {
  match event.deed {
    :peeked => :peek
    :swapped(_, _, _) => :swap
    :stayed => :stay
    :took(_) => if event.wins_prize() { :brass } else { :iron }
    :fumbled => :fumble
    :let_go => :let_go
  }
}

pub view Effects(act: Act, speaker: Spot) {
  <g transform={mouth}>
    match act.event.deed {
      :took(rings) => <Catch rings={rings} progress={act.progress}/>
      :fumbled => <Rattle progress={act.progress}/>
      else => {}
    }
  </g>
  <Bubble words={remark(occasion_of(act.event), act.event.rider)} spot={speaker}/>
}

view Catch(rings: List<Metal>, progress: F64) {
  live pulled = eased(3.0 * progress)

  <g transform="translate({76.0 * @pulled} {40.0 * @pulled}) scale({0.4 + 0.6 * @pulled})">
    if rings.has(:brass) { <Sparks progress={progress}/> }
    for place, metal in rings key place {
      <circle class="caught {metal.name}" cx={place * 26} cy={place * 14} r="19"/>
    }
  </g>
}

view Sparks(progress: F64) {
  for spark in 0..28 {
    angle = 137.5 * F64(spark)
    distance = (60.0 + 5.0 * F64(spark)) * progress.sqrt()
    <path
      d="M 0 -10 Q 1 -1 10 0 Q 1 1 0 10 Q -1 1 -10 0 Q -1 -1 0 -10"
      transform="translate({distance * sine(angle)} {distance * cosine(angle) + 50.0 * progress * progress})"
      fill={if spark % 3 == 0 { "#fff" } else { "#ffd968" }}
      opacity={1.0 - progress * progress}
    />
  }
}

// Fumbled rings only rattle in the arm, since they never leave it.
view Rattle(progress: F64) {
  <path
    class="rattle"
    d="M 4 -15 l 5 -13 M 17 -12 l 12 -9 M 6 15 l 5 13 M 19 10 l 13 7"
    transform="rotate({14.0 * sine(1440.0 * progress)})"
  />
}

view Bubble(words: Str, spot: Spot) {
  live width = 30 + 10 * words.char_count()

  <g class="bubble" transform="translate({spot.x} {spot.y - (spot.lift + 106.0) * spot.scale})">
    <path d="M 0 0 l -9 -12 h 18 Z"/>
    <rect x={-@width / 2} y="-46" width={@width} height="36" rx="18"/>
    <text y="-21.5">{words}</text>
  </g>
}
