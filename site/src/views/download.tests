import test_tabs { open_tab }
import ../helpers {
  Download, DownloadRow, apply_quote, choose, choose_minimum, choose_period, download, open_example,
  toggle_moves,
}

with test_tabs

test "the plan has the selected machines' changes, in date order" {
  tab = open_example()
  choose(tab, "Finance")
  choose(tab, "Design")
  expect download(tab).lines() == [
    "2027-06-01,Buy,Office Suite,FIN-01,Fay Lindqvist,Finance,-180,2027-03-01,",
    "2027-06-01,Cancel,Quill,FIN-01,Fay Lindqvist,Finance,90,2027-03-01,",
    "2027-07-01,Buy,Press Pack,DES-01,Chen Wu,Design,-480,2027-03-01,",
    "2027-07-01,Cancel,Studio Suite,DES-01,Chen Wu,Design,590,2027-03-01,",
    "2027-08-01,Cancel,Tally,FIN-01,Fay Lindqvist,Finance,110,2027-03-01,",
    "2027-10-01,Cancel,Gantry,FIN-02,Gus Moreau,Finance,240,2027-03-01,",
  ]
}

test "each of a late machine's rows has the date of its last report" {
  tab = open_tab("/")
  choose_period(tab, 30)
  rows = download(tab).rows.filter(row => row.workstation == "SAL-26")
  expect rows.map(row => row.last_report) == ["2027-02-18", "2027-02-18", "2027-02-18"]
}

test "every machine in the example's plan reported today" {
  tab = open_example()
  rows = download(tab).rows
  expect rows.size == 10 and rows.all(row => row.last_report == "2027-03-01")
}

test "there's no plan for machines that don't change" {
  tab = open_example()
  tab.click("Unknown 1")
  expect tab.is_disabled("Download the plan")
}

test "each side of a move has its own two rows, if its machine is selected" {
  tab = open_example()
  apply_quote(tab, "All Access", "200")
  choose(tab, "Sales")
  expect download(tab).lines() == [
    "2027-05-01,Buy,Podium,SAL-02,Ben Okafor,Sales,-80,2027-03-01,",
    "2027-05-01,Cancel,All Access,SAL-02,Ben Okafor,Sales,200,2027-03-01,",
    "2027-05-01,Move from ENG-01,Quill,SAL-02,Ben Okafor,Sales,0,2027-03-01,ENG-01 has All Access",
    "2027-06-01,Start paying,Quill,SAL-02,Ben Okafor,Sales,-90,2027-03-01,",
  ]

  choose(tab, "Sales")
  choose(tab, "Engineering")
  expect download(tab).lines() == [
    "2027-03-01,Buy,All Access,ENG-01,Eli Haddad,Engineering,-200,2027-03-01,",
    "2027-05-01,Move to SAL-02,Quill,ENG-01,Eli Haddad,Engineering,0,2027-03-01,ENG-01 has All Access",
    "2027-06-01,Stop paying,Quill,ENG-01,Eli Haddad,Engineering,90,2027-03-01,",
  ]
}

test "the first office's rows add up to its headline, with moves or without" {
  set_time_limit(120s)
  tab = open_tab("/")
  (is_on, count) = each((true, 539), (false, 451))
  if not is_on { toggle_moves(tab) }
  rows = download(tab).rows
  expect rows.size == count
  expect rows.sum(row => row.saving) == 31_260
}

fn step_in(row: DownloadRow) -> Text { "{row.action},{row.product},{row.workstation}" }

test "a department's rows name the machines outside it that its seats move to and from" {
  tab = open_tab("/")
  choose(tab, "Finance")
  today = download(tab).rows.filter(row => row.date == "2027-03-01")
  expect today.map(row => step_in(row))
    == ["Move from PPL-10,Flowline,FIN-24", "Move to ENG-33,Flowline,FIN-22"]
}

// What's under "Only after" in each row that has this action, product and workstation.
fn only_after(rows: [DownloadRow], step: Str) -> List<Text> {
  rows.filter(row => step_in(row) == step).map(row => row.only_after)
}

test "a department's move names what a giver outside it has to have first" {
  tab = open_tab("/")
  choose(tab, "Marketing")
  rows = download(tab).rows
  expect (rows.size, rows.count(row => row.only_after != "")) == (109, 5)
  expect only_after(rows, "Move from DES-19,Lumen,MKT-03") == ["DES-19 has Press Pack"]

  // DES-19 doesn't use Reel.
  expect only_after(rows, "Move from DES-19,Reel,MKT-28") == [""]
}

test "both rows of a move name a seat that the giver receives" {
  rows = download(open_tab("/")).rows
  expect (rows.size, rows.count(row => row.only_after != "")) == (539, 14)
  expect only_after(rows, "Move to DES-08,Quill,DES-12") == ["DES-12 has Office Suite"]
  expect only_after(rows, "Move from DES-12,Quill,DES-08") == ["DES-12 has Office Suite"]
}

test "with moves off, the last column is there and is empty" {
  tab = open_tab("/")
  toggle_moves(tab)
  expect download(tab).rows.map(row => row.only_after) == List<Text>.filled(451, "")
}

test "the file's name gives the period, and whatever else makes it a trial or a part" {
  set_time_limit(120s)
  tab = open_tab("/")
  expect download(tab).file_name == "seat-plan-2027-03-01-90-days.csv"

  choose(tab, "Marketing")
  choose_period(tab, 30)
  choose_minimum(tab, "$50")
  apply_quote(tab, "Quill", "75")
  toggle_moves(tab)
  expect download(tab).file_name
    == "seat-plan-2027-03-01-30-days-minimum-50-quotes-no-moves-32-of-240.csv"
}

test "the name counts the selected machines, unless that's all of them" {
  set_time_limit(120s)
  tab = open_example()
  choose(tab, "Finance")
  expect download(tab).file_name == "seat-plan-2027-03-01-90-days-2-of-7.csv"

  for department in ["Sales", "Design", "Engineering"] { choose(tab, department) }
  expect download(tab).file_name == "seat-plan-2027-03-01-90-days.csv"
}

test "no two mixes of settings and selection download under one name" {
  set_time_limit(120s)
  tab = open_example()
  var names = [download(tab).file_name].list()

  // Each turn switches one of four things, in an order that reaches all sixteen mixes. The quote
  // counts even though it's the list price.
  var is_on = [false; 4]
  for switched in [0, 1, 0, 2, 0, 1, 0, 3, 0, 1, 0, 2, 0, 1, 0] {
    is_on[switched] = not is_on[switched]
    match switched {
      0 => toggle_moves(tab)
      1 => choose(tab, "Sales")
      2 => choose_minimum(tab, if is_on[2] { "$25" } else { "Any" })
      else => apply_quote(tab, "Quill", "90")
    }

    names.push(download(tab).file_name)
  }

  for days in [30, 60, 180, 365] {
    choose_period(tab, days)
    names.push(download(tab).file_name)
  }

  for minimum in ["$25", "$50", "$100"] {
    choose_minimum(tab, minimum)
    names.push(download(tab).file_name)
  }

  expect Set.of(names).size == 23
}

test "a selection with both machines of a move has its condition on just those two rows" {
  tab = open_example()
  apply_quote(tab, "All Access", "200")
  choose(tab, "Sales")
  choose(tab, "Engineering")
  Download { file_name, rows } = download(tab)
  expect file_name == "seat-plan-2027-03-01-90-days-quotes-3-of-7.csv"
  expect (rows.size, rows.count(row => row.only_after != "")) == (7, 2)
  expect only_after(rows, "Move from ENG-01,Quill,SAL-02") == ["ENG-01 has All Access"]
  expect only_after(rows, "Move to SAL-02,Quill,ENG-01") == ["ENG-01 has All Access"]
}
