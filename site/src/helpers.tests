import json
import test_tabs { BrowserTab, open_blank_tab }
import ./catalog/books { Book }
import ./rules/history { History }
import ./rules/listener { Listener }

// Opens the page for someone who follows Marian Teague, and has heard just these books.
pub fn open_having_heard(finished: [Book], address: Str) -> BrowserTab {
  saved = Listener { history: History.of(finished), following: :detective(:teague) }
  tab = open_blank_tab()
  tab.store(:local, "listener", json.encode(saved))
  tab.visit(address)
  tab
}
