// Every color in the picture.

pub const ink = "#120d2b"
pub const paper = "#f6f1e6"   // the page around the cloth
pub const pencil = "#6f6757"  // the lesser captions

// The cloth where no dye has reached it.
pub const wax = "#fbeecb"
pub const wax_shadow = "#dccca2"
pub const wax_outline = "#cdbb90"

// The sky's ground, from the darkest shade to the lightest.
pub const indigo = "#1b2a6b"
pub const indigo_ripple = "#263a88"
pub const indigo_dot = "#3f57ad"
pub const pale_indigo = "#8fa6e6"
pub const indigo_vein = "#dfe7fb"  // where static has cracked it

// The roller, which is made of wood.
pub const axle = "#4a2a17"
pub const wood = "#b4622d"
pub const wood_shine = "#eaa96b"
pub const wood_grain = "#7c3d19"

const gold = "#f6b21b"
const orange = "#ec6a1a"
const red = "#c8252c"
const turquoise = "#16a596"
const light_green = "#a5c93a"
const dark_green = "#0c6f68"
const blue = "#27408f"
const pink = "#f58ac0"
const purple = "#5d1a78"

// The pairs of colors that motifs and ribbons are printed in.
pub table Dye | main: Literal | accent: Literal {
  marigold    | gold          | red
  flame       | orange        | wax
  scarlet     | red           | gold
  lagoon      | turquoise     | wax
  lime        | light_green   | dark_green
  ivory       | wax           | orange
  woad        | blue          | wax
  orchid      | pink          | purple
}

// What the pupil's mistakes are printed on.
pub const mistake_ground: Literal = purple
