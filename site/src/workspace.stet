// What the editor has entered, which is kept in the browser, and what follows from it.
import json { Json }
import storage
import ./example { example_lists }
import ./findings { Findings }
import ./lists { ListName, Lists, Note, read_lists }
import ./survey { Survey }

// Starting over begins another site, whatever is entered next. No two sites get the same number.
pub data SiteNumbers { current: Int = 0, highest: Int = 0 }
pub SiteNumbers is Json

live saved_lists = storage.slot("lists", example_lists)

// These are saved so that every tab knows when one of them has started over.
live saved_numbers = storage.slot("sites", SiteNumbers {})

pub live site_number: Int = @saved_numbers.value.current

pub live pasted: Lists = @saved_lists.value
live reading = read_lists(@pasted)

// The site as the lists describe it.
pub live today = Survey(@reading.site)
pub live findings = Findings(@today)
pub live notes: List<Note> = @reading.notes
pub live first_hiding_rule: Text? = @reading.first_hiding_rule
pub live from_apache: Set<Text> = @reading.from_apache
pub live is_example = @pasted == example_lists

pub fn set_list(list: ListName, text: Str) { @saved_lists.change(it => it.text_of(list) = text) }

pub fn begin_site(lists: Lists) {
  @saved_numbers.change(it => {
    it.highest += 1
    it.current = it.highest
  })

  @saved_lists.set(lists)
}

pub fn return_to_site(number: Int, lists: Lists) {
  @saved_numbers.change(it => it.current = number)
  @saved_lists.set(lists)
}
