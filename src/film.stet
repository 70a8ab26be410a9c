// How a scene is shown. Breaking the plates and fitting the shards are never given any of this.
import ./decoration { Coat, Color, is_color }

pub data Film {
  phases: Phases? = none,
  frame: Frame? = none,
  colors: Colors = Colors {},
  title: Coat? = none,
  close_up: Milliseconds? = none,  // when the plates have to be back at their true size
}

// How long each phase takes. They follow one another.
pub data Phases {
  breaking: Milliseconds,
  scatter: Milliseconds,
  settle: Milliseconds,
  hold: Milliseconds,
}

pub type Milliseconds = Int where 500 <= it <= 60_000

pub data Frame { width: Pixels, height: Pixels }

pub type Pixels = Int where 16 <= it <= 8192

// The grout's color is also that of the ground, the cracks and the line around each shard.
pub data Colors { wall: Wall = "#e4dac8", shelf: Color = "#8a6a4b", grout: Color = "#2a211b" }

pub type Wall = Text where it == "none" or is_color(it), "must be a color such as #1d4e9e, or none"
