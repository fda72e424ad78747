import test_tabs { BrowserTab, css, open_tab }
import ../helpers/steps { keep_out, open_turning }

with test_tabs

fn strip_words(tab: BrowserTab) -> List<Text> { tab.texts(css(".strip p")) }

// The height of the band that starts at this degree and is so many wide.
fn band_height(tab: BrowserTab, status: Str, from: Int, width: Int) -> Text? {
  tab.attribute(css(".strip > svg .{status}[x='{from}'][width='{width}']"), "height")
}

test "the strip shows where a cone is blocked, kept out and clear, in shapes and in words" {
  tab = open_turning("Trim thruster on +Y")
  expect strip_words(tab)[..2] == ["Blocked 51° to 129°", "Kept out nowhere"]
  keep_out(tab, 80, 135)
  expect strip_words(tab)
    == ["Blocked 51° to 79°", "Kept out 80° to 135°", "Clear 0° to 50°, 136° to 179°"]
  expect tab.count(css(".strip > svg rect")) == 4
  expect band_height(tab, "blocked", 51, 29) == "24" and band_height(tab, "off", 80, 56) == "16"
  expect band_height(tab, "clear", 0, 51) == "4" and band_height(tab, "clear", 136, 44) == "4"
}

test "at the ticked angles, the strip calls no other degree clear" {
  tab = open_tab("/")
  tab.focus("Trim thruster on +Y")
  expect strip_words(tab) == [
    "Blocked 90°",
    "Off 1° to 44°, 46° to 89°, 91° to 134°, 136° to 179°",
    "Clear 0°, 45°, 135°",
  ]
}
