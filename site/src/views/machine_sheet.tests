import test_tabs { BrowserTab, css, open_tab, role, wait }
import ../helpers { apply_quote, choose, choose_minimum, choose_period, open_example, toggle_moves }

with test_tabs

test "a machine's sheet shows its launches and its dated steps" {
  tab = open_example()
  tab.click("SAL-02")
  expect tab.is_visible("Switch: saves $820 a year.")
  expect tab.texts(css("dialog dd")) == ["All Access, $990", "Quill + Podium, $170"]
  expect tab.texts(css("#launches .figure"))
    == ["yesterday", "12 days ago", "never", "200 days ago"]

  // Quill, Podium and the idle Reel were each launched 20 times.
  expect (tab.count(css(".tick.used")), tab.count(css(".tick.idle"))) == (40, 20)
  expect tab.attribute(css("#launches li:last-child .shade"), "x") == "-90"
  expect tab.attribute(css("#launches li:last-child .shade + .tick"), "x") == "-200"
  tab.click("Close")
  expect tab.count(role(:dialog)) == 0

  tab.click("FIN-01")
  expect tab.texts(css("#steps li")) == [
    "Jun 1, 2027 Cancel Quill $90",
    "Jun 1, 2027 Buy Office Suite Quill, Tally, Podium −$180",
    "Aug 1, 2027 Cancel Tally $110",
  ]
}

test "a silent machine's sheet recommends nothing, and calls no application idle" {
  tab = open_example()
  tab.click("DES-02")
  expect tab.is_visible("Design. Last reported 40 days ago.")
  expect tab.is_visible("Unknown: saves nothing.")
  expect tab.texts(css("dialog dt")) == ["Holds now"]
  expect tab.texts(css("#launches .figure")) == ["unknown", "unknown"]
  expect tab.texts(css("#steps li")) == ["Jul 1, 2027 Renew Studio Suite Lumen, Stencil, Reel $0"]
  tab.press("escape")
  expect tab.count(role(:dialog)) == 0
}

fn read_sheet(tab: BrowserTab, name: Str, selector: Str) -> List<Text> {
  tab.type("Search", name)
  wait(1s)
  tab.click(name)
  expect tab.has_text(css("dialog h2"), name)
  shown = tab.texts(css(selector))
  tab.click("Close")
  shown
}

fn warnings(tab: BrowserTab, name: Str) -> List<Text> { read_sheet(tab, name, "#late-report") }
fn steps_of(tab: BrowserTab, name: Str) -> List<Text> { read_sheet(tab, name, "#steps li") }

test "a sheet that cancels a seat on a late report says how many days are missing" {
  set_time_limit(120s)
  tab = open_tab("/")
  expect warnings(tab, "SAL-26") == []
  choose_period(tab, 30)
  expect warnings(tab, "SAL-26")
    == ["The last 11 days haven't been reported. Check before canceling."]
  expect warnings(tab, "OPS-11")
    == ["The last 14 days haven't been reported. Check before canceling."]
  expect warnings(tab, "MKT-12") == ["The last day hasn't been reported. Check before canceling."]

  // It last reported 12 days ago, but cancels nothing.
  expect warnings(tab, "SAL-07") == []
}

test "a machine that reported today has no warning, and nor has an unknown one" {
  set_time_limit(120s)
  tab = open_example()
  for name in ["SAL-01", "SAL-02", "DES-01", "DES-02", "ENG-01", "FIN-01", "FIN-02"] {
    expect warnings(tab, name) == []
  }
}

const everything = "Quill, Tally, Podium, Flowline, Gantry, Lumen, Stencil, Reel"

test "a move takes the place of one sheet's cancellation and another's purchase" {
  set_time_limit(120s)
  tab = open_example()
  apply_quote(tab, "All Access", "200")

  // SAL-02's All Access isn't spare until May 1, and has lapsed by July 1.
  expect steps_of(tab, "ENG-01") == [
    "Today Buy All Access {everything} −$200",
    "May 1, 2027 Move Quill to SAL-02 Only after ENG-01 has All Access. $0",
    "Jun 1, 2027 Stop paying for Quill $90",
  ]
  expect steps_of(tab, "SAL-02") == [
    "May 1, 2027 Cancel All Access {everything} $200",
    "May 1, 2027 Move Quill from ENG-01 Only after ENG-01 has All Access. $0",
    "May 1, 2027 Buy Podium −$80",
    "Jun 1, 2027 Start paying for Quill −$90",
  ]
  expect steps_of(tab, "DES-01").has("Jul 1, 2027 Buy All Access {everything} −$200")

  toggle_moves(tab)
  expect steps_of(tab, "ENG-01")
    == ["Today Buy All Access {everything} −$200", "Jun 1, 2027 Cancel Quill $90"]
}

test "an unlicensed machine receives a bundle, and passes on the seat that this makes spare" {
  set_time_limit(120s)
  tab = open_tab("/")
  expect read_sheet(tab, "DES-12", ".recommendation b")[0].starts_with("Unlicensed")
  expect steps_of(tab, "DES-12") == [
    "Today Move Office Suite from DES-06 Quill, Tally, Podium $0",
    "Apr 1, 2027 Move Quill to DES-08 Only after DES-12 has Office Suite. $0",
    "Apr 1, 2027 Start paying for Office Suite Quill, Tally, Podium −$180",
    "Jun 1, 2027 Stop paying for Quill $90",
    "Jul 1, 2027 Renew Studio Suite Lumen, Stencil, Reel $0",
  ]
}

test "both machines' sheets say what a move has to wait for" {
  set_time_limit(120s)
  tab = open_tab("/")
  condition = "Only after DES-19 has Press Pack."
  expect steps_of(tab, "DES-19").has("May 1, 2027 Move Lumen to MKT-03 {condition} $0")

  choose(tab, "Marketing")
  expect steps_of(tab, "MKT-03").has("May 1, 2027 Move Lumen from DES-19 {condition} $0")
  expect steps_of(tab, "MKT-28").has("May 1, 2027 Move Reel from DES-19 $0")
}

test "a late machine keeps its cancellation and its warning, but may receive a seat" {
  set_time_limit(120s)
  tab = open_tab("/")
  expect steps_of(tab, "ENG-13").has("Jun 1, 2027 Cancel Podium $80")
  expect warnings(tab, "ENG-13")
    == ["The last 7 days haven't been reported. Check before canceling."]
  expect steps_of(tab, "OPS-11").has("Sep 1, 2027 Move Gantry from SAL-12 $0")
}

fn recommendation(tab: BrowserTab, name: Str) -> Text {
  read_sheet(tab, name, ".recommendation p").join("")
}

const left_as_it_is = "Keep: saves nothing. A change would save only"

test "a machine that's left as it is says what it passes up, and names the cheapest cover" {
  set_time_limit(120s)
  tab = open_example()
  choose_period(tab, 60)
  choose_minimum(tab, "$25")
  expect recommendation(tab, "FIN-01") == "{left_as_it_is} $20 a year."
  expect read_sheet(tab, "FIN-01", "dialog dd") == ["Quill + Tally, $200", "Office Suite, $180"]
  expect steps_of(tab, "FIN-01") == ["Jun 1, 2027 Renew Quill $0", "Aug 1, 2027 Renew Tally $0"]
  expect recommendation(tab, "SAL-01") == "Keep: saves nothing. It already has the cheapest cover."
  expect recommendation(tab, "DES-02").starts_with("Unknown: saves nothing. It has stopped")
}

test "what a machine passes up follows the quotes" {
  set_time_limit(120s)
  tab = open_example()
  choose_period(tab, 60)
  choose_minimum(tab, "$25")
  apply_quote(tab, "Office Suite", "176")
  expect recommendation(tab, "FIN-01") == "{left_as_it_is} $24 a year."

  apply_quote(tab, "Office Suite", "")
  apply_quote(tab, "Studio Suite", "570")
  choose_minimum(tab, "$100")
  expect recommendation(tab, "DES-01") == "{left_as_it_is} $90 a year."
}

test "a late machine that's left as it is receives no seat, and has no warning" {
  set_time_limit(120s)
  tab = open_tab("/")
  choose(tab, "Operations")
  expect warnings(tab, "OPS-11").size == 1
  choose_minimum(tab, "$50")
  expect recommendation(tab, "OPS-11") == "{left_as_it_is} $40 a year."
  expect steps_of(tab, "OPS-11")
    == ["Jun 1, 2027 Renew Quill $0", "Sep 1, 2027 Renew Planner Pack Tally, Flowline, Gantry $0"]
  expect warnings(tab, "OPS-11") == []
}

test "an idle seat is renewed if it's too cheap to be worth trimming" {
  set_time_limit(120s)
  tab = open_tab("/")
  choose(tab, "Operations")
  choose_minimum(tab, "$50")
  expect recommendation(tab, "OPS-02").starts_with("Trim: saves $90 a year.")
  choose_minimum(tab, "$100")
  expect recommendation(tab, "OPS-02") == "{left_as_it_is} $90 a year."
  expect steps_of(tab, "OPS-02").has("Jun 1, 2027 Renew Quill $0")
}

test "an unlicensed machine buys a seat today for a launch on the period's first day" {
  tab = open_example()
  tab.click("ENG-01")
  expect tab.texts(css(".recommendation b")) == ["Unlicensed: costs $150 more a year."]
  expect tab.texts(css("dialog dd")) == ["Quill, $90", "Quill + Flowline, $240"]
  expect tab.texts(css("#launches li")) == ["Quill 6 days ago", "Flowline 90 days ago"]
  expect tab.texts(css("#steps li")) == ["Today Buy Flowline −$150", "Jun 1, 2027 Renew Quill $0"]
}
