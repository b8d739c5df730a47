import test_tabs { css, open_tab, role }
import ./page { use }

with test_tabs

test "only the chosen period is compared, and choices outside it are kept" {
  tab = open_tab("/")
  use(tab, "team")
  tab.type("through", "2027-02-28")
  tab.press("enter")
  expect tab.is_visible("The calendars agree")
  expect tab.is_visible("30 meetings match.")  // 8 + 4 + 8 + 8 + 2
  tab.type("through", "2027-03-31")
  tab.press("enter")
  expect tab.is_visible("5 of 6 settled")
  tab.click("Undo")
  expect tab.value("through") == "2027-02-28"
}

test "a period that's backward, too long or blank isn't used" {
  tab = open_tab("/")
  tab.type("through", each("2026-12-31", "2029-01-01", ""))
  tab.press("enter")
  expect tab.has_text(role(:alert), "Choose from one day to two years.")
  expect tab.is_visible("5 differences") and tab.is_disabled("Undo")
}

test "a choice can be undone and redone, and outlasts a reload" {
  tab = open_tab("/")
  tab.double_click(css(".option.side-team"))
  tab.press("ctrl+z")
  expect tab.is_visible("0 of 29 settled") and tab.is_disabled("Undo")
  tab.click("Redo")
  tab.reload()
  expect tab.is_visible("17 of 29 settled")
}

test "two tabs add to each other's choices, and neither can undo the other's" {
  (one, two) = (open_tab("/"), open_tab("/"))
  use(one, "team")
  use(two, "director")
  expect one.is_visible("18 of 29 settled") and one.is_disabled("Undo")
}

test "dates get their years when the period has more than one" {
  tab = open_tab("/")
  tab.type("through", "2028-12-31")
  tab.click("Compare")
  expect tab.has_text(css(".reach"), "96 dates differ, from 1 Mar 2027 to 25 Dec 2028.")
  expect tab.texts(css("#selected text")).join(" ") == "2027 Apr Jul Oct 2028 Apr Jul Oct"
}

test "a tab that hasn't heard of another's choices doesn't erase them" {
  tab = open_tab("/")
  use(tab, "team")
  theirs = tab.stored(:local, "workspace")
  tab.click("Undo")
  tab.store(:local, "workspace", theirs, is_heard: false)
  tab.click(css(".sentence", text: "Only the team has it on 17 Jun"))
  use(tab, "team")
  tab.reload()
  expect tab.is_visible("18 of 29 settled")
}

test "no change in a tab erases another tab's event that it hasn't heard of" {
  set_time_limit(120s)
  tab = open_tab("/")
  tab.click("Calendars")
  tab.click("Delete Summer offsite")
  tab.click(css(`.side-director [aria-label="Delete All hands"]`))
  tab.click("Undo")
  theirs = tab.stored(:local, "workspace").map(text => text.replace("Budget check", "Audit"))
  tab.store(:local, "workspace", theirs, is_heard: false)
  match each("Undo", "Redo", "Compare", "Delete", "Edit", "Paste") {
    "Undo" => tab.click("Undo")
    "Redo" => tab.click("Redo")
    "Compare" => {
      tab.type("through", "2027-02-28")
      tab.click("Compare")
    }
    "Delete" => tab.click(css(`.side-director [aria-label="Delete Product review"]`))
    "Edit" => {
      tab.click(css(`.side-director [aria-label="Edit Product review"]`))
      tab.click("Save")
    }
    else => {
      tab.click("Paste into the director's calendar")
      tab.paste("Events", "Yoga\non 5 Jan 2027\n8am-9am")
      tab.click("Add to calendar")
    }
  }

  tab.reload()
  tab.click("Calendars")
  expect tab.texts(css(".side-director h3")).has("Audit")
}

test "a tab that still shows the example doesn't clear away calendars that were entered since" {
  tab = open_tab("/")
  use(tab, "team")
  theirs = tab.stored(:local, "workspace").map(text => text.replace("Budget check", "Audit"))
  button = each("Start with your own calendars", "Load the example")
  if button == "Load the example" { tab.click("Start with your own calendars") }
  tab.store(:local, "workspace", theirs, is_heard: false)
  tab.click(button)
  expect tab.stored(:local, "workspace") == theirs and tab.texts(css("h3")).has("Audit")
}
