// How fast the world runs.

pub table Speed | label: Str     | factor: Int {
  normal        | "Normal speed" | 1
  fast          | "Fast"         | 4
  fastest       | "Fastest"      | 12
}

pub var speed = Speed.normal

// Someone who has asked for less motion gets a still picture until they press play.
pub var is_paused = Window.matches_media("(prefers-reduced-motion: reduce)")

pub fn toggle_pause() { @is_paused = not @is_paused }

pub fn set_speed(chosen: Speed) { (@speed, @is_paused) = (chosen, false) }
