// The records that the browser remembers between visits. They have a file to themselves, since
// app.stet lets the settings' handlers write to storage, and those mustn't reach this slot.
import storage
import ./levels { Level }
import ./records { Best, Records }

live records_slot = storage.slot("chef-records", Records {})

pub live current = @records_slot.value

pub fn add_result(level: Level, flown: Best) { @records_slot.change(it => it.add(level, flown)) }
