// The settings that the browser remembers between visits.
import json { Json }
import storage

pub data Settings { has_sound: Bool = true, swaps_ears: Bool = false }
Settings is Json

live settings_slot = storage.slot("chef-settings", Settings {})

pub live current = @settings_slot.value

pub fn set_swapped(is_on: Bool) { @settings_slot.change(it => it.swaps_ears = is_on) }
pub fn set_sound(is_on: Bool) { @settings_slot.change(it => it.has_sound = is_on) }
