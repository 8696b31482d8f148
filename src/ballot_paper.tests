// Reads a cook's ballot paper off their screen, for the scenes in several files.
import test_tabs { BrowserTab, css }

pub const is_in = "Your ballot is in. You can change it until the host closes the round."
pub const wont_count = "This order won't count until you hand it in."

// The pots that are placed, with the best first.
pub fn ballot_on(tab: BrowserTab) -> List<Int> {
  tab.texts(css(".placed strong")).filter_map(label => label.strip_prefix("Pot ")?.to_int())
}
