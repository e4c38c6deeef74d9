import test_tabs { BrowserTab, css }
import ../shopkeeper

with test_tabs

fn after_asking_about_mondays() -> BrowserTab {
  shopkeeper.open_after(0, then: [:welcome, :turn_over, :ask(:walking)])
}

fn weights(tab: BrowserTab) -> List<Int> {
  ["3", "4"].map(child => tab.count(css(".pan:nth-child({child}) .weight:not(.lost)")))
}

test "only the hour that was asked about is weighed" {
  tab = after_asking_about_mondays()
  expect tab.count(css(".beam")) == 1
  expect tab.texts(css(".claimed")) == [
    "Said to be: Shelving in the library gallery",
    "Said to be: Paddling with the Early Dippers",
  ]
  expect tab.has_text(css(".hours"), "school gate") and not tab.screen().contains("Arthur")
}

fn verdict(tab: BrowserTab) -> List<Text> { tab.texts(css(".verdict:not(.hint)")) }

fn is_tilted(tab: BrowserTab, degrees: Int) -> Bool {
  (tab.attribute(css(".beam"), "style") else "").contains(" {degrees}deg")
}

test "shoes that outweigh the habit tip the scales toward the other want" {
  tab = after_asking_about_mondays()
  shopkeeper.take_down(tab, :marsh_boots)
  expect tab.texts(css(".sides small")) == ["waiting ♥4 −2", "walking ♥3 +1"]
  expect weights(tab) == [2, 4] and is_tilted(tab, 8)
  expect verdict(tab) == ["These would tip it to walking."]
}

test "level scales keep the habit" {
  tab = after_asking_about_mondays()
  shopkeeper.take_down(tab, :garden_boots)
  expect weights(tab) == [4, 4] and is_tilted(tab, 0)
  expect verdict(tab) == ["Level, so habit wins: still waiting."]
}

test "shoes that suit the habit weigh it down further" {
  tab = after_asking_about_mondays()
  shopkeeper.take_down(tab, :clogs)
  expect weights(tab) == [6, 1] and is_tilted(tab, -16)
  expect verdict(tab) == ["Still waiting."]
}
