// What the browser remembers between visits.
import storage
import ./levels { Level }
import ./records { Best, Records }

live slot = storage.slot("chef-records", Records {})

pub live records = @slot.value

pub fn add_result(level: Level, flown: Best) { @slot.change(it => it.add(level, flown)) }
