// What the editor has entered, which is kept in the browser, and what follows from it.
import storage
import ./example { example_lists }
import ./lists { Lists, read_lists }
import ./survey { Survey }

live saved_lists = storage.slot("lists", example_lists)

pub live pasted: Lists = @saved_lists.value
live reading = read_lists(@pasted)

// The site as the lists describe it.
pub live today = Survey(@reading.site)
