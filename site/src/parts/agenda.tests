import test_tabs { css }
import ../el_sauz

with test_tabs

test "the first screen leads from a roll that's unfinished to the next crew" {
  tab = el_sauz.open("/")
  expect tab.texts(css(".agenda :is(h2, p)")) == [
    "Next in line for Sunday, March 7, 2027", "Gloria Vega",
    "A roll to finish", "Road, Agua Fría, on February 28, 2027",
  ]

  tab.click("Take the roll")
  tab.click("Came: Ana Ruiz")
  tab.click("Missed: Diego Luna")
  tab.click("Households")
  expect tab.texts(css(".agenda p")) == ["Diego Luna and Gloria Vega"]

  tab.click("Plan the next crew")
  tab.click("Call this crew")
  tab.click("Households")
  expect tab.texts(css(".agenda :is(h2, p)"))
    == ["Called for Sunday, March 7, 2027", "Road. Diego Luna and Gloria Vega"]
}
