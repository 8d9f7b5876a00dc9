// The translator's web as the browser keeps it, and what's worked out from it.
import storage
import ./contradictions { disputed_links, find_contradictions }
import ./link { MeaningId }
import ./names { Name, names_in }
import ./routes { Network }
import ./sample { sample_web }

// The area :unsent outlasts a crash of the browser.
live store = storage.slot("web", sample_web(), area: :unsent)

pub live web = @store.value
pub live is_sample = @store.found is none
pub live names = names_in(@web)
pub live network = Network(@web.links)
pub live contradictions = find_contradictions(@network)
pub live disputed = disputed_links(@contradictions)

pub fn name(id: MeaningId) -> Name { @names[id] }
