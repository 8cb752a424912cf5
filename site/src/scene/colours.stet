// The colours that carry a meaning in the drawing.

// Each pitch's tent matches its campers' clothes.
pub const pitch_colours: List<Literal> = ["#d9573b", "#e9b030", "#3d7fc1", "#8a5fb5", "#1f9c94"]

pub data Rgb { red: Int, green: Int, blue: Int }

const cold = Rgb { red: 70, green: 148, blue: 220 }
const tepid = Rgb { red: 190, green: 176, blue: 190 }
const warm = Rgb { red: 244, green: 146, blue: 72 }
const hot = Rgb { red: 216, green: 58, blue: 40 }

// The temperature is in tenths of a degree.
pub fn water_colour(temperature: Int) -> Rgb {
  if temperature < 320 { return blend(cold, tepid, temperature - 200, 120) }
  if temperature < 400 { return blend(tepid, warm, temperature - 320, 80) }
  blend(warm, hot, temperature - 400, 200)
}

fn blend(from: Rgb, to: Rgb, along: Int, whole: Int) -> Rgb {
  part = along.clamp(0, whole)
  Rgb {
    red: from.red + (to.red - from.red) * part / whole,
    green: from.green + (to.green - from.green) * part / whole,
    blue: from.blue + (to.blue - from.blue) * part / whole,
  }
}

expect water_colour(80) == cold and water_colour(400) == warm and water_colour(600) == hot
