// The colors that mean something. A terminal with 16 shows the nearest that it has, so a small
// change of shade can make two of them alike.
import extra/tui { Color }

pub const night: Color = :rgb(18, 18, 24)
pub const ink: Color = :rgb(215, 215, 205)
pub const faint: Color = :rgb(135, 140, 145)
pub const faded: Color = :rgb(80, 104, 104)
pub const teacher: Color = :rgb(255, 255, 255)
pub const mistake: Color = :rgb(255, 110, 230)
pub const hazy_memory: Color = :rgb(110, 140, 150)

// The ground under whoever is chosen, and that of the spots that they can see.
pub const chosen_spot: Color = :rgb(66, 84, 74)
pub const lit_spot: Color = :rgb(46, 68, 46)

pub table Hesitation | color: Color        | title: Str {
  on_time            | :rgb(120, 235, 200) | "on time"
  a_moment           | :rgb(160, 230, 110) | "a moment late"
  unsure             | :rgb(255, 210, 80)  | "unsure"
  far_behind         | :rgb(255, 120, 70)  | "far behind"
  waiting            | :rgb(130, 160, 255) | "? waiting"
}

// `start` is how many ticks late someone is, or none if they don't move at all.
pub fn hesitation(start: Size?) -> Hesitation {
  match start else return :waiting {
    0 => :on_time
    1..=6 => :a_moment
    7..=13 => :unsure
    else => :far_behind
  }
}
