// Two tabs share the saved settings, so either can change them while the other has a dialog open.
// Every test in which a second tab takes part is here: first the settings themselves, then the
// quotes form, and then a workstation's sheet.
import random
import test_tabs { BrowserTab, css, open_tab, role }
import ./helpers {
  apply_quote, choose_minimum, choose_period, chosen_minimum, headline, open_example, open_quotes,
  quote_text, quotes_button, toggle_moves, type_quote,
}
import ./rules/catalog { Product }

with test_tabs

test "two tabs keep each other's settings" {
  first = open_example()
  second = open_tab("/")
  open_quotes(first)
  type_quote(first, "Gantry", "300")
  choose_period(second, 30)
  first.click("Apply")
  expect [headline(first), headline(second)].all(text => text == "Stop paying $1,470 a year")
}

test "the minimum is Any at first, and is kept after a reload, in other tabs and in another office" {
  set_time_limit(120s)
  tab = open_tab("/")
  earlier = open_tab("/")
  expect tab.texts(css("#minimums button")) == ["Any", "$25", "$50", "$100"]
  expect chosen_minimum(tab) == "Any"
  choose_minimum(tab, "$50")
  tab.reload()
  expect chosen_minimum(tab) == "$50"
  tab.click("Invent another")
  for shown in [tab, earlier, open_tab("/")] {
    expect chosen_minimum(shown) == "$50" and headline(shown) == headline(tab)
  }
}

test "the switch stays off after a reload, in other tabs and in another office" {
  set_time_limit(120s)
  tab = open_tab("/")
  earlier = open_tab("/")
  expect tab.is_checked("Move spare seats")
  toggle_moves(tab)
  tab.reload()
  tab.click("Invent another")
  for shown in [tab, earlier, open_tab("/")] {
    expect not shown.is_checked("Move spare seats") and shown.count(css("#moves-worth")) == 0
  }

  toggle_moves(earlier)
  expect tab.is_checked("Move spare seats") and tab.count(css("#moves-worth")) == 1
}

test "a quote that was being typed keeps the minimum that another tab chose meanwhile" {
  first = open_example()
  choose_period(first, 60)
  second = open_tab("/")
  open_quotes(first)
  type_quote(first, "Office Suite", "176")
  choose_minimum(second, "$25")
  first.click("Apply")
  for tab in [first, second] {
    expect chosen_minimum(tab) == "$25" and tab.has_text(css("#quotes-worth"), "is $8 less")
  }
}

test "applying a quote keeps one that another tab saved while the form was open" {
  first = open_example()
  second = open_tab("/")
  open_quotes(first)
  type_quote(first, "Gantry", "300")
  apply_quote(second, "Studio Suite", "400")
  first.click("Apply")
  expect second.texts(css("#spending-gantry small")) == ["$300"]
  expect second.texts(css("#spending-studio_suite small")) == ["$400"]
}

test "applying a quote keeps one that this tab hasn't heard of yet" {
  tab = open_example()
  open_quotes(tab)
  type_quote(tab, "Gantry", "300")
  settings = tab.stored(:local, "settings") else panic("nothing was saved")
  tab.store(:local, "settings", settings.replace("[]", `[["reel",400]]`), is_heard: false)
  tab.click("Apply")
  expect tab.texts(css("#spending-gantry small")) == ["$300"]
  expect tab.texts(css("#spending-reel small")) == ["$400"]
}

test "going back to list prices ignores what's typed, and keeps a quote that this tab hasn't heard of" {
  tab = open_example()
  apply_quote(tab, "Gantry", "300")
  open_quotes(tab)
  type_quote(tab, "Quill", "75")
  type_quote(tab, "Reel", "ten")
  settings = tab.stored(:local, "settings") else panic("nothing was saved")
  tab.store(:local, "settings", settings.replace("]]", `],["reel",400]]`), is_heard: false)
  tab.click("Use list prices")
  expect tab.texts(css("#spending-quill small, #spending-gantry small, #spending-reel small"))
    == ["$90", "$240", "$400"]
}

test "a mistake still stops the form after another tab has saved a quote" {
  first = open_example()
  second = open_tab("/")
  open_quotes(first)
  type_quote(first, "Quill", "12.50")
  apply_quote(second, "Reel", "400")
  first.click("Apply")
  expect (quote_text(first, "Quill"), quote_text(first, "Reel")) == ("12.50", "400")
}

test "a mistake stays in its field when another tab saves that very quote" {
  set_time_limit(120s)
  first = open_example()
  second = open_tab("/")
  open_quotes(first)
  type_quote(first, "Quill", "12.50")
  apply_quote(second, "Quill", "60")
  apply_quote(second, "Reel", "300")
  expect (quote_text(first, "Quill"), quote_text(first, "Reel")) == ("12.50", "300")

  first.click("Apply")
  expect first.texts(css("dialog .field-error")) == ["This must be whole dollars, from 1 to 9,999."]
  expect second.texts(css("#spending-quill small")) == ["$60"]

  type_quote(first, "Quill", "70")
  first.click("Apply")
  for tab in [first, second] {
    expect tab.texts(css("#spending-quill small, #spending-reel small")) == ["$70", "$300"]
  }
}

test "another tab's quote for a different product leaves an entry as it's written" {
  set_time_limit(120s)
  first = open_example()
  apply_quote(first, "Quill", "75")
  expect quotes_button(first) == "Edit 1 quote"
  open_quotes(first)
  type_quote(first, "Quill", "$75.00")
  apply_quote(open_tab("/"), "Reel", "300")
  expect (quote_text(first, "Quill"), quote_text(first, "Reel")) == ("$75.00", "300")
}

// With only three, the tabs often quote the same product.
const quoted: List<Product> = [:office_suite, :gantry, :reel]

// A product that has no quote is blank here, as its field is.
type Quotes = Map<Product, Text>

// `edits` has the fields that the person has changed from what's saved.
data Person { tab: BrowserTab, has_form_open: Bool = false, edits: Quotes = Map() }

fn Person.close_form(edit self) {
  @has_form_open = false
  @edits.clear()
}

fn Person.take_turn(edit self, edit rng: random.Rng, edit saved: Quotes) {
  if not @has_form_open {
    if rng.chance(0.2) {
      choose_period(@tab, if rng.chance(0.5) { 30 } else { 90 })
    }

    open_quotes(@tab)
    @has_form_open = true
    return
  }

  match rng.below(12) {
    0..=5 => {
      product = quoted[rng.below(quoted.size)]
      @edits[product] = if rng.chance(0.25) { "" } else { "{rng.between(1, 9)}" }
      type_quote(@tab, product.label, @edits[product])
    }
    6..=9 => {
      @tab.click("Apply")
      for product, text in @edits { saved[product] = text }
      @close_form()
    }
    10 if saved.any((_, text) => text != "") => {
      @tab.click("Use list prices")
      for product in quoted { saved[product] = "" }
      @close_form()
    }
    else => {
      @tab.click(css("dialog button", text: "Cancel"))
      @close_form()
    }
  }
}

fn Person.check(self, saved: Quotes) {
  for product, text in saved {
    price = if text == "" { "${product.list_price}" } else { "${text}" }
    expect @tab.texts(css("#spending-{product.name} small")) == [price]

    // The form shows every quote that its buttons could replace.
    if @has_form_open {
      expect quote_text(@tab, product.label) == (@edits.get(product) else text)
    }
  }
}

test "a saved quote changes only when someone who can see it changes it" {
  set_time_limit(300s)
  var rng = random.new(each(0..2))
  var saved: Quotes = Map.of(quoted, product => (product, ""))
  var people = [Person { tab: open_example() }, Person { tab: open_tab("/") }]
  for _ in 0..40 {
    people[rng.below(2)].take_turn(edit rng, edit saved)
    for edit person in people {
      person.edits.retain((product, text) => text != saved[product])
      person.check(saved)
    }
  }
}

// What one field holds at first, what's typed in it, and what another tab then saves, in turn.
data Story { saved: Text, typed: Text?, elsewhere: List<Text> }

const mistakes: List<Text> = ["12.50", "0", "$", "ten"]

fn draw_story(edit rng: random.Rng) -> Story {
  quotes: List<Text> = ["", "60", "75"]
  entries = quotes + mistakes
  Story {
    saved: quotes[rng.below(3)],
    typed: if rng.chance(0.15) { none } else { entries[rng.below(entries.size)] },
    elsewhere: List.filled_by(2, _ => quotes[rng.below(3)]),
  }
}

fn save_quotes(tab: BrowserTab, texts: [Text]) {
  open_quotes(tab)
  for at, product in Product.all { type_quote(tab, product.label, texts[at]) }
  tab.click("Apply")
}

fn fields(tab: BrowserTab) -> List<Text> {
  Product.all.map(product => quote_text(tab, product.label))
}

test "another tab changes only a field that shows what was saved, and each mistake is refused" {
  set_time_limit(300s)
  var rng = random.new(each(0..3))
  stories = Product.all.map(_ => draw_story(edit rng))
  first = open_example()
  second = open_tab("/")
  var saved = stories.map(story => story.saved)
  save_quotes(second, saved)
  open_quotes(first)
  for at, product in Product.all {
    if stories[at].typed is some(text) { type_quote(first, product.label, text) }
  }

  var shown = stories.map(story => story.typed else story.saved)
  for turn in 0..2 {
    for at, story in stories {
      if shown[at] == saved[at] { shown[at] = story.elsewhere[turn] }
      saved[at] = story.elsewhere[turn]
    }

    save_quotes(second, saved)
    expect fields(first) == shown
  }

  settings = second.stored(:local, "settings")
  first.click("Apply")
  expect first.count(css("dialog .field-error")) == shown.count(text => mistakes.has(text))
  expect fields(first) == shown and first.stored(:local, "settings") == settings
}

test "a sheet that closed when its machine left the selection stays closed" {
  first = open_example()
  second = open_tab("/")
  first.click("Trim 1")
  first.click("FIN-02")
  expect first.count(role(:dialog)) == 1

  // Its Gantry was launched 91 days ago, so it now has nothing to trim.
  choose_period(second, 180)
  expect first.count(role(:dialog)) == 0
  first.click("Clear all")
  expect first.count(role(:dialog)) == 0
}

test "an open sheet follows the switch in another tab" {
  set_time_limit(120s)
  first = open_example()
  apply_quote(first, "All Access", "200")
  first.click("ENG-01")
  expect first.has_text(css("#steps"), "Move Quill to SAL-02")
  toggle_moves(open_tab("/"))
  expect first.texts(css("#steps li")).last() == "Jun 1, 2027 Cancel Quill $90"
}

test "an open sheet follows the minimum in another tab" {
  first = open_example()
  first.click("FIN-01")
  choose_minimum(open_tab("/"), "$25")
  expect first.texts(css(".recommendation p"))
    == ["Keep: saves nothing. A change would save only $20 a year."]
}

type Setting = period | quote | office

// Each of these leaves the example's FIN-02 without its Trim, and a second call undoes that.
fn change(tab: BrowserTab, setting: Setting, is_undo: Bool) {
  match setting {
    :period => choose_period(tab, if is_undo { 90 } else { 180 })
    :quote => apply_quote(tab, "Office Suite", if is_undo { "" } else { "999" })
    :office => tab.click(if is_undo { "Small example" } else { "Full office" })
  }
}

test "a sheet shows only the workstation that was opened, and only until it first closes" {
  set_time_limit(120s)
  first = open_example()
  second = open_tab("/")
  setting = each(Setting.period, Setting.quote, Setting.office)
  is_narrowed = each(false, true)
  if is_narrowed { first.click("Trim 1") }
  first.click("FIN-02")

  // The full office has a FIN-02 too, but it's someone else's.
  stays_open = not is_narrowed and setting != :office
  headings: List<Text> = if stays_open { ["FIN-02 · Gus Moreau"] } else { [] }
  for is_undo in [false, true] {
    change(second, setting, is_undo)
    expect first.texts(css("dialog h2")) == headings
  }
}
