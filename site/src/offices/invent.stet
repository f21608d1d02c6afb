// Invents an office from a seed. Each department was issued the kits that someone thought it would
// need, and its people then formed habits of their own.
import random
import time
import ../rules/catalog { App, Product, includes }
import ../rules/machine { DaysAgo, Department, Install, Machine, longest_silence }
import ./contracts { seats_for }

// The launch log goes back this far.
pub const days_logged = 365

// `appetite` is the chance of using each application regularly, in the catalog's order.
data Profile { prefix: Text, machines: Int, kits: List<List<Product>>, appetite: List<F64> }

fn profile_of(department: Department) -> Profile {
  match department {
    :sales => Profile {
      prefix: "SAL",
      machines: 48,
      kits: [[:office_suite], [:office_suite], [:quill, :pitch_kit], [:quill, :tally, :podium]],
      appetite: [0.9, 0.7, 0.9, 0.2, 0.1, 0.1, 0.2, 0.1],
    }
    :marketing => Profile {
      prefix: "MKT",
      machines: 32,
      kits: [[:all_access], [:office_suite, :studio_suite], [:press_pack, :podium]],
      appetite: [0.9, 0.4, 0.8, 0.1, 0.1, 0.8, 0.6, 0.3],
    }
    :design => Profile {
      prefix: "DES",
      machines: 24,
      kits: [[:all_access], [:studio_suite, :quill], [:office_suite, :lumen, :stencil, :reel]],
      appetite: [0.7, 0.1, 0.3, 0.1, 0.0, 0.95, 0.95, 0.6],
    }
    :engineering => Profile {
      prefix: "ENG",
      machines: 52,
      kits: [[:office_suite], [:office_suite, :flowline], [:quill, :planner_pack]],
      appetite: [0.9, 0.7, 0.3, 0.8, 0.3, 0.1, 0.1, 0.0],
    }
    :operations => Profile {
      prefix: "OPS",
      machines: 36,
      kits: [[:office_suite, :planner_pack], [:office_suite, :gantry], [:quill, :planner_pack]],
      appetite: [0.9, 0.95, 0.3, 0.6, 0.8, 0.0, 0.0, 0.0],
    }
    :finance => Profile {
      prefix: "FIN",
      machines: 28,
      kits: [[:office_suite], [:office_suite], [:quill, :tally], [:quill, :planner_pack]],
      appetite: [0.8, 1.0, 0.3, 0.1, 0.2, 0.0, 0.0, 0.0],
    }
    :people => Profile {
      prefix: "PPL",
      machines: 20,
      kits: [[:office_suite], [:office_suite], [:office_suite, :flowline], [:all_access]],
      appetite: [1.0, 0.7, 0.7, 0.3, 0.0, 0.1, 0.0, 0.1],
    }
  }
}

const first_names = "Ada Amir Bea Carlos Dev Elif Femi Greta Hana Ivo Jun Kofi Lena Mateo Nia Omar Priya Rosa Sam Tariq"

const last_names =
  "Abara Berg Costa Dubois Evans Fischer Gupta Horvat Ito Jensen Kim Lopez Mensah Nguyen Park Rossi"

pub fn invent_office(seed: Int, today: time.Date) -> List<Machine> {
  var rng = random.new(seed)
  var owners = all_names()
  rng.shuffle(edit owners)

  var machines = List<Machine>()
  for department in Department.all {
    profile = profile_of(department)
    for number in 1..=profile.machines {
      products = invent_products(edit rng, profile)
      last_report = invent_last_report(edit rng)
      machines.push(Machine {
        name: "{profile.prefix}-{number.zero_pad(2)}",
        owner: owners.pop() else panic("there are more machines than names"),
        department,
        last_report,
        installs: invent_installs(edit rng, profile, products, last_report),
        seats: seats_for(products, today),
      })
    }
  }

  machines
}

fn all_names() -> List<Text> {
  first_names.split(' ')
    .list()
    .flat_map(first => last_names.split(' ').list().map(last => "{first} {last}"))
}

// Some people were given one more license for a project, and nobody took it back.
fn invent_products(edit rng: random.Rng, profile: Profile) -> List<Product> {
  kit = profile.kits[rng.below(profile.kits.size)]
  extras = Product.all.filter(product => product.apps().size == 1 and not kit.has(product))
  kit + rng.sample(extras, if rng.chance(0.15) { 1 } else { 0 })
}

fn invent_last_report(edit rng: random.Rng) -> DaysAgo {
  match rng.below(100) {
    0..=5 => rng.between(longest_silence + 1, 200)
    6..=13 => rng.between(1, longest_silence)
    else => 0
  }
}

// Whatever a seat includes is installed, and now and then someone installs more without asking.
fn invent_installs(
  edit rng: random.Rng,
  profile: Profile,
  products: [Product],
  last_report: DaysAgo,
) -> List<Install> {
  var installs = List<Install>()
  for app in App.all {
    appetite = profile.appetite[Int(app)]
    if products.any(product => includes(product, app)) or rng.chance(appetite * 0.12) {
      launches = invent_launches(edit rng, appetite)
      installs.push(Install(app, launches.filter(day => day >= last_report)))
    }
  }

  installs
}

// An application that isn't in regular use is opened rarely, was given up, or was never opened.
fn invent_launches(edit rng: random.Rng, appetite: F64) -> List<DaysAgo> {
  regular_rate = 0.06 + 0.6 * rng.float() * rng.float()
  if rng.chance(appetite) { return launches_until(edit rng, 0, regular_rate) }

  given_up = rng.between(20, 340)
  match rng.below(10) {
    0..=1 => launches_until(edit rng, 0, 0.012)
    2..=6 => launches_until(edit rng, given_up, regular_rate)
    else => []
  }
}

fn launches_until(edit rng: random.Rng, latest: DaysAgo, daily_chance: F64) -> List<DaysAgo> {
  var launches = List<DaysAgo>()
  for day in latest..=days_logged {
    if rng.chance(daily_chance) { launches.push(day) }
  }

  launches
}
