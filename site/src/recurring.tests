// Whether a pair that has properties can come more than once.
import test_tabs { BrowserTab, css, open_tab }

with test_tabs

const attending = "Can the same pupil attend the same class more than once?"

fn asked(tab: BrowserTab) -> List<Text> { tab.texts(css(".question h3")) }

test "the example asks whether a pupil can attend the same class again" {
  tab = open_tab("/")
  expect asked(tab).size == 7 and asked(tab).last() == attending
}
