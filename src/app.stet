// What the viewer is looking at, and what they can do. This module knows nothing about the screen.
import ./group { Teacher }
import ./lawn { Facing }
import ./park { Park }
import ./routine

pub type App {
  pub readonly seed: Int,
  pub readonly park: Park,
  pub readonly teacher: Teacher = 0,                      // the one that the arrows move
  pub readonly preview: Facing = routine.opening_facing,  // how the group faces between mornings
}

pub fn App.new(seed: Int) -> App { App { seed, park: Park(seed) } }

pub fn App.next_teacher(edit self) { @teacher = (@teacher + 1) % group.teacher_count }

pub fn App.move_teacher(edit self, toward: Facing) { @park.move_teacher(@teacher, toward) }

pub fn App.turn_preview(edit self) { @preview = @preview.right() }
