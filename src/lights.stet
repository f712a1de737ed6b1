// The light show that every house plays. A house that's behind plays it as it was a moment ago.

const beat = 1000  // in milliseconds, like every time here
const beats_per_pattern = 8

pub type Hue = red | green | gold | ice | violet

type Pattern = chase | twinkle | marquee | chase_back | fountain

// `along` counts cells from the end of the street, `across` from the side of the house, and
// `height` from the eaves.
pub data Bulb { along: Int, across: Int, height: Int }

// Returns none while the bulb is off.
pub fn Bulb.hue(self, time: Int) -> Hue? {
  beats = time.floor_div(beat)
  match cycle(Pattern.all, beats.floor_div(beats_per_pattern)) {
    :chase => chase(@along, time, [:red, :gold, :green])
    :chase_back => chase(-@along, time, [:ice, :violet])

    // Every house twinkles alike, or a late one couldn't be told from the rest.
    :twinkle => {
      step = time.floor_div(beat / 4).floor_mod(97)
      spark = (step * step + step * @across * 3 + @across * @across * 5 + @height * 7) % 11
      if spark < 3 { :gold } else if spark < 5 { :ice } else { none }
    }
    :marquee => {
      is_lit = (@across + beats).floor_mod(2) == 0
      if is_lit { cycle([Hue.red, Hue.green], beats) } else { none }
    }
    :fountain => {
      level = time.floor_mod(beat) * 4 / beat
      if @height < level { cycle(Hue.all, beats) } else { none }
    }
  }
}

// Bands of color that roll along the street, one to a beat.
fn chase(position: Int, time: Int, hues: [Hue]) -> Hue? {
  spacing = 20
  behind_front = (time * spacing).floor_div(beat) - position
  if behind_front.floor_mod(spacing) >= 12 { return none }
  cycle(hues, behind_front.floor_div(spacing))
}

fn cycle<T: Copy>(items: [T], step: Int) -> T { items[step.floor_mod(items.size)] }
