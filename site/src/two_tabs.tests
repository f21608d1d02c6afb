// Two tabs share the saved settings, so either can change them while the other has a dialog open.
import random
import test_tabs { BrowserTab, css, open_tab }
import ./helpers { apply_quote, choose_period, open_example, open_quotes, quote_text, type_quote }
import ./rules/catalog { Product }

with test_tabs

// With only three, the tabs often quote the same product.
const quoted: List<Product> = [:office_suite, :gantry, :reel]

// A product that has no quote is blank here, as its field is.
type Quotes = Map<Product, Text>

// `edits` has the fields that the person has changed from what's saved.
data Person { tab: BrowserTab, has_form_open: Bool = false, edits: Quotes = Map() }

fn Person.close_form(edit self) {
  @has_form_open = false
  @edits.clear()
}

fn Person.make_move(edit self, edit rng: random.Rng, edit saved: Quotes) {
  if not @has_form_open {
    if rng.chance(0.2) {
      choose_period(@tab, if rng.chance(0.5) { 30 } else { 90 })
    }

    open_quotes(@tab)
    @has_form_open = true
    return
  }

  match rng.below(12) {
    0..=5 => {
      product = quoted[rng.below(quoted.size)]
      @edits[product] = if rng.chance(0.25) { "" } else { "{rng.between(1, 9)}" }
      type_quote(@tab, product.label, @edits[product])
    }
    6..=9 => {
      @tab.click("Apply")
      for product, text in @edits { saved[product] = text }
      @close_form()
    }
    10 if saved.any((_, text) => text != "") => {
      @tab.click("Use list prices")
      for product in quoted { saved[product] = "" }
      @close_form()
    }
    else => {
      @tab.click(css("dialog button", text: "Cancel"))
      @close_form()
    }
  }
}

fn Person.check(self, saved: Quotes) {
  for product, text in saved {
    price = if text == "" { "${product.list_price}" } else { "${text}" }
    expect @tab.texts(css("#spending-{product.name} small")) == [price]

    // The form shows every quote that its buttons could replace.
    if @has_form_open {
      expect quote_text(@tab, product.label) == (@edits.get(product) else text)
    }
  }
}

test "a saved quote changes only when someone who can see it changes it" {
  set_time_limit(300s)
  var rng = random.new(each(0..2))
  var saved: Quotes = Map.of(quoted, product => (product, ""))
  var people = [Person { tab: open_example() }, Person { tab: open_tab("/") }]
  for _ in 0..40 {
    people[rng.below(2)].make_move(edit rng, edit saved)
    for edit person in people {
      person.edits.retain((product, text) => text != saved[product])
      person.check(saved)
    }
  }
}

// What one field holds at first, what's typed in it, and what another tab then saves, in turn.
data Story { saved: Text, typed: Text?, elsewhere: List<Text> }

const mistakes: List<Text> = ["12.50", "0", "$", "ten"]

fn draw_story(edit rng: random.Rng) -> Story {
  quotes: List<Text> = ["", "60", "75"]
  entries = quotes + mistakes
  Story {
    saved: quotes[rng.below(3)],
    typed: if rng.chance(0.15) { none } else { entries[rng.below(entries.size)] },
    elsewhere: List.filled_by(2, _ => quotes[rng.below(3)]),
  }
}

fn save_quotes(tab: BrowserTab, texts: [Text]) {
  open_quotes(tab)
  for at, product in Product.all { type_quote(tab, product.label, texts[at]) }
  tab.click("Apply")
}

fn fields(tab: BrowserTab) -> List<Text> {
  Product.all.map(product => quote_text(tab, product.label))
}

test "another tab changes only a field that shows what was saved, and each mistake is refused" {
  set_time_limit(300s)
  var rng = random.new(each(0..3))
  stories = Product.all.map(_ => draw_story(edit rng))
  first = open_example()
  second = open_tab("/")
  var saved = stories.map(story => story.saved)
  save_quotes(second, saved)
  open_quotes(first)
  for at, product in Product.all {
    if stories[at].typed is some(text) { type_quote(first, product.label, text) }
  }

  var shown = stories.map(story => story.typed else story.saved)
  for turn in 0..2 {
    for at, story in stories {
      if shown[at] == saved[at] { shown[at] = story.elsewhere[turn] }
      saved[at] = story.elsewhere[turn]
    }

    save_quotes(second, saved)
    expect fields(first) == shown
  }

  settings = second.stored(:local, "settings")
  first.click("Apply")
  expect first.count(css("dialog .field-error")) == shown.count(text => mistakes.has(text))
  expect fields(first) == shown and first.stored(:local, "settings") == settings
}

type Setting = period | quote | office

// Each of these leaves the example's FIN-02 without its Trim, and a second call undoes that.
fn change(tab: BrowserTab, setting: Setting, is_undo: Bool) {
  match setting {
    :period => choose_period(tab, if is_undo { 90 } else { 180 })
    :quote => apply_quote(tab, "Office Suite", if is_undo { "" } else { "999" })
    :office => tab.click(if is_undo { "Small example" } else { "Full office" })
  }
}

test "a sheet shows only the workstation that was opened, and only until it first closes" {
  set_time_limit(120s)
  first = open_example()
  second = open_tab("/")
  setting = each(Setting.period, Setting.quote, Setting.office)
  is_narrowed = each(false, true)
  if is_narrowed { first.click("Trim 1") }
  first.click("FIN-02")

  // The full office has a FIN-02 too, but it's someone else's.
  stays_open = not is_narrowed and setting != :office
  headings: List<Text> = if stays_open { ["FIN-02 · Gus Moreau"] } else { [] }
  for is_undo in [false, true] {
    change(second, setting, is_undo)
    expect first.texts(css("dialog h2")) == headings
  }
}
