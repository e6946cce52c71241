import test_tabs { BrowserTab, css }
import ../book/fixtures { day }
import ../book/household { Details }
import ../el_sauz { today }

with test_tabs

// The dated sentences that are read out for one figure, whose dispute is then resolved.
fn read_out(tab: BrowserTab, year: Int, holder: Str, choice: Int) -> List<Text> {
  tab.visit("/account?year={year}")
  tab.click("Dispute: {holder}")
  tab.click(css("dialog fieldset label:nth-of-type({choice})"))
  tab.click("Add its dates to the account")
  sentences = tab.texts(css(".dispute li")).filter(sentence => sentence.contains(": "))
  tab.click(css(".dispute button"))
  sentences
}

test "what's carried into a year rests on just the dates that the year before ended on" {
  set_time_limit(120s)
  var sauz = el_sauz.book()
  _ = sauz.register(Details { holder: "Beto Gil", joined: day("2026-06-01") })
  sauz.record_settlement(4, day("2026-12-13"), 1, :forgiveness("Fine lifted"), today)
  tab = el_sauz.open_book(sauz, "/")
  for holder in ["Ana Ruiz", "Bruno Díaz", "Carmen Paz", "Diego Luna", "Elena Soto", "Beto Gil"] {
    ended = read_out(tab, 2026, holder, 5)
    expect not ended.is_empty() and read_out(tab, 2027, holder, 1) == ended
  }
}
