// Your choices about sound and speed, which are kept on this device.
import json { Json }
import storage

data Options { has_sound: Bool = false, is_quick: Bool = false }
Options is Json

live saved = storage.slot("brass-ring-options", Options {})

pub live has_sound = @saved.value.has_sound
pub live is_quick = @saved.value.is_quick

pub fn toggle_sound() { @saved.change(it => it.has_sound = not it.has_sound) }

pub fn toggle_quick() { @saved.change(it => it.is_quick = not it.is_quick) }

pub fn paced(time: Duration) -> Duration {
  if @is_quick { time / 2 } else { time }
}
