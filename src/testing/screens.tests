// Using the page in a tab, and reading what it shows.
import test_tabs { BrowserTab, css }
import server/scenarios { wait }

pub fn sign_in_by_form(tab: BrowserTab, name: Str, password: Str) {
  tab.type("Email", "{name}@example.com")
  tab.type("Password", password)
  tab.click("Sign in")
}

// ## A place's page

pub fn schools_shown(tab: BrowserTab) -> List<Text> { tab.texts(css(".slot h2")) }

pub fn statuses(tab: BrowserTab) -> List<Text> { tab.texts(css(".slot .badge")) }

pub fn history_shown(tab: BrowserTab) -> List<Text> { tab.texts(css(".history b")) }

pub fn log_with_note(tab: BrowserTab, button: Str, note: Str) {
  tab.click(button)
  tab.type(css("textarea"), note)
  tab.click("Log it")
}

// ## Tables

pub fn rows_shown(tab: BrowserTab) -> List<Text> { tab.texts(css("tbody .row-link")) }
pub fn rates_shown(tab: BrowserTab) -> List<Text> { tab.texts(css(".rate")) }

pub fn rows_found(tab: BrowserTab, words: Str) -> List<Text> {
  tab.type("Search", words)
  wait(2s)
  rows_shown(tab)
}

pub fn rows_with(tab: BrowserTab, filter: Str, choice: Str) -> List<Text> {
  tab.click(css("button:not(thead *)", text: filter))
  tab.click(choice)
  rows_shown(tab)
}
