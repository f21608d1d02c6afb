import csv
import test_tabs { open_tab }
import ../helpers { choose, choose_period, open_example }

with test_tabs

test "the plan has the selected machines' changes, in date order" {
  tab = open_example()
  choose(tab, "Finance")
  choose(tab, "Design")
  tab.click("Download the plan")
  rows = csv.rows(tab.downloads()[0].text(), ',')
  expect rows.map(cells => cells.join(",")) == [
    "Date,Action,Product,Workstation,Owner,Department,Saving (USD),Last report",
    "2027-06-01,Buy,Office Suite,FIN-01,Fay Lindqvist,Finance,-180,2027-03-01",
    "2027-06-01,Cancel,Quill,FIN-01,Fay Lindqvist,Finance,90,2027-03-01",
    "2027-07-01,Buy,Press Pack,DES-01,Chen Wu,Design,-480,2027-03-01",
    "2027-07-01,Cancel,Studio Suite,DES-01,Chen Wu,Design,590,2027-03-01",
    "2027-08-01,Cancel,Tally,FIN-01,Fay Lindqvist,Finance,110,2027-03-01",
    "2027-10-01,Cancel,Gantry,FIN-02,Gus Moreau,Finance,240,2027-03-01",
  ]
}

test "each of a late machine's rows ends with the date of its last report" {
  tab = open_tab("/")
  choose_period(tab, 30)
  tab.click("Download the plan")
  rows = csv.rows(tab.downloads()[0].text(), ',').filter(cells => cells.has("SAL-26"))
  expect rows.map(cells => cells[7..].join(",")) == ["2027-02-18", "2027-02-18", "2027-02-18"]
}

test "every machine in the example's plan reported today" {
  tab = open_example()
  tab.click("Download the plan")
  rows = csv.rows(tab.downloads()[0].text(), ',')[1..]
  expect rows.size == 10 and rows.all(cells => cells.last() == "2027-03-01")
}

test "there's no plan for machines that don't change" {
  tab = open_example()
  tab.click("Unknown 1")
  expect tab.is_disabled("Download the plan")
}
