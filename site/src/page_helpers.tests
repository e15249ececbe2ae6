import test_tabs { BrowserTab, open_tab }

pub fn open_piece(text: Str) -> BrowserTab { open_tab("/?piece={text}") }

// The piece that the page has saved, without JSON's quotes.
pub fn saved_in(tab: BrowserTab) -> Text { (tab.stored(:local, "piece") else "").replace("\"", "") }
