import storage
import ./rules/logbook { Logbook }

pub live logbook = storage.slot("logbook", Logbook {})
