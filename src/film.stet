// How a scene is shown. Breaking the plates and fitting the shards are never given any of this.
import ./decoration { Color, is_color }

pub data Film { colors: Colors = Colors {} }

// The grout's color is also that of the ground, the cracks and the line around each shard.
pub data Colors { wall: Wall = "#e4dac8", shelf: Color = "#8a6a4b", grout: Color = "#2a211b" }

pub type Wall = Text where it == "none" or is_color(it), "must be a color such as #1d4e9e, or none"
