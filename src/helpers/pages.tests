// What a test reads on a page and does there, if more than one file's tests need it.
import test_tabs { BrowserTab, css, role }

pub fn rows(tab: BrowserTab) -> List<Text> { tab.texts(css("tbody tr:has(.reading)")) }

// Each party's last dive and checkout.
pub fn countdowns(tab: BrowserTab) -> List<Text> { tab.texts(css("tbody .reading strong")) }

pub fn broken_plans(tab: BrowserTab) -> List<Text> { tab.texts(css(".stats > div:last-child dd")) }

pub fn status(tab: BrowserTab) -> Text { tab.texts(css("hgroup .badge")).join(" ") }

pub fn problems(tab: BrowserTab) -> List<Text> { tab.texts(css(".problem")) }

// The last dive and the checkout on a party's own screen.
pub fn deadlines(tab: BrowserTab) -> List<Text> { tab.texts(css(".big-countdown .reading")) }

// The newest entry in a party's history, and then what it did to the plan.
pub fn latest_change(tab: BrowserTab) -> List<Text> {
  tab.texts(css(".history > li:first-child :is(.change, .effects li)"))
}

pub fn unread(tab: BrowserTab) -> List<Text> { tab.texts(css(".unread .change, .unread li")) }

// Each boat's title, and then its parties.
pub fn boats_on(tab: BrowserTab) -> List<Text> { tab.texts(css(".boat-title, .boats .aboard a")) }

pub fn aboard(tab: BrowserTab) -> List<Text> { tab.texts(css(".boats .aboard a")) }

// ## Forms

pub fn preview(tab: BrowserTab) -> List<Text> {
  tab.texts(css(".preview p, .preview > div > strong, .preview li"))
}

// Picks a party in a field for parties. `remark` is what follows its villa in the list.
pub fn pick(tab: BrowserTab, field: Str, name: Str, remark: Str = "") {
  tab.type(field, name)
  tab.click(role(:option, "{name}, villa 12{remark}"))
}

// Opens "Book a boat" and fills it in, without sending it.
pub fn start_booking(
  tab: BrowserTab,
  names: [Str],
  day: Int = 2,
  leaves: Str = "09:00",
  ends: Str = "11:30",
) {
  tab.click("Book a boat")
  tab.type("Date", "2027-03-{day.zero_pad(2)}")
  tab.type("Leaves at", leaves)
  tab.type("Last dive ends", ends)
  for name in names { pick(tab, "Who is on it", name) }
}
