import test_tabs { css, open_tab, wait }
import ../helpers { choose, open_example, status }

with test_tabs

const rows = "#workstations tbody tr"

test "every machine is listed with its cover, the largest saving first" {
  tab = open_example()
  expect tab.texts(css(rows)) == [
    "SAL-02 Ben Okafor Sales Switch All Access Quill + Podium $820",
    "FIN-02 Gus Moreau Finance Trim Office Suite + Gantry Office Suite $240",
    "DES-01 Chen Wu Design Switch Studio Suite Press Pack $110",
    "FIN-01 Fay Lindqvist Finance Switch Quill + Tally Office Suite $20",
    "SAL-01 Ana Reyes Sales Keep Office Suite Office Suite $0",
    "DES-02 Dara Novak Design Unknown Studio Suite No report for 40 days $0",
    "ENG-01 Eli Haddad Engineering Unlicensed Quill Quill + Flowline −$150",
  ]
  expect ["used", "idle", "unknown"].map(state => tab.count(css(".installed .{state}")))
    == [13, 4, 2]
}

test "the list follows the charts, and can be searched by owner" {
  tab = open_example()
  choose(tab, "Finance")
  expect tab.count(css(rows)) == 2
  tab.type(css("#workstations input[type=search]"), "fay")
  wait(1s)
  expect tab.texts(css("{rows} > :first-child")) == ["FIN-01 Fay Lindqvist"]

  // The search narrows only the list.
  expect status(tab) == "2 of 7 workstations · saves $260 a year"
}

test "a smaller selection isn't hidden by being on a later page" {
  tab = open_tab("/")
  tab.click("Next page")
  tab.click(css("#departments .legend button:has(.unlicensed)"))
  expect tab.count(css("{rows} .unlicensed")) == tab.count(css(".squares .unlicensed"))
}
