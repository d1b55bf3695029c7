import test_tabs { BrowserTab, css, open_tab }

with test_tabs

fn open_list() -> BrowserTab {
  tab = open_tab("/")
  tab.click("Evidence")
  tab
}

fn prints(tab: BrowserTab, words: Str) -> Bool { tab.has_text(css(".panel .sheet"), words) }

test "an agreement and a withdrawal each change the list at once, and outlast a reload" {
  tab = open_list()
  expect prints(tab, "door 703")
    and prints(tab, "The stain they")
    and not prints(tab, "cooking fat")
  tab.click("Door 406 has agreed")
  tab.click("Door 703 has agreed")
  for _ in 0..2 {
    expect prints(tab, "Household D, door 406") and prints(tab, "cooking fat")
    for private in ["703", "The stain they", "Wet again", "R0249"] {
      expect not prints(tab, private)
    }

    expect tab.texts(css(".panel .totals dd")) == ["10", "12", "10", "0"]
    tab.reload()
    tab.click("Evidence")
  }
}

test "a withdrawal in one tab reaches another, and isn't undone by it" {
  (first, second) = (open_list(), open_list())
  first.click("Door 703 has agreed")
  second.click("Door 406 has agreed")
  for tab in [first, second] { expect prints(tab, "door 406") and not prints(tab, "703") }
}

test "a damaged register means that nobody has agreed, even after the next change" {
  tab = open_list()
  tab.store(:unsent, "consent", "\{")
  expect tab.count(css(".panel .withheld")) == 12
  tab.click("Door 406 has agreed")
  expect tab.count(css(".panel .withheld")) == 11
}

test "a withdrawal takes effect even when the register can't be saved" {
  tab = open_list()
  tab.set_storage_full(true)
  tab.click("Door 703 has agreed")
  expect not tab.is_checked("Door 703 has agreed") and not prints(tab, "703")
}

test "a member is warned when a withheld door could be worked out" {
  tab = open_list()
  expect not tab.is_visible(css(".alert"))
  tab.click("Clusters")
  tab.click(css("strong", text: "Floor under door 602"))
  tab.click("Evidence")
  expect tab.has_text(css(".alert"), "Only 2 homes share")
  tab.click("Door 602 has agreed")
  expect not tab.is_visible(css(".alert"))
}

test "each tick has the letter that its household has on the sheet" {
  tab = open_list()
  expect tab.texts(css(".households strong"))[..3] == ["1406", "104", "207"]
  expect tab.texts(css(".letters")).join("") == "ABCDEFGHIJ"
  expect prints(tab, "Household A, door 1406") and prints(tab, "Household C, door 207")
}
