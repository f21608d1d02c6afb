// An office small enough to check by hand. It has every verdict, and launches on either side of
// the 90-day line.
import time
import ../rules/catalog { App, Product }
import ../rules/machine { DaysAgo, Department, Install, Machine }
import ./contracts { seats_for }

pub fn example_office(today: time.Date) -> List<Machine> {
  [
    Machine {
      name: "SAL-01",
      owner: "Ana Reyes",
      department: :sales,
      seats: seats_for([:office_suite], today),
      installs: [weekly(:quill, 0), weekly(:tally, 2), weekly(:podium, 5)],
    },
    Machine {
      name: "SAL-02",
      owner: "Ben Okafor",
      department: :sales,
      seats: seats_for([:all_access], today),
      installs: [weekly(:quill, 1), weekly(:podium, 12), Install(:lumen, []), weekly(:reel, 200)],
    },
    Machine {
      name: "DES-01",
      owner: "Chen Wu",
      department: :design,
      seats: seats_for([:studio_suite], today),
      installs: [weekly(:lumen, 0), weekly(:stencil, 45), weekly(:reel, 120)],
    },
    Machine {
      name: "DES-02",
      owner: "Dara Novak",
      department: :design,
      last_report: 40,
      seats: seats_for([:studio_suite], today),
      installs: [weekly(:lumen, 41), Install(:reel, [])],
    },
    Machine {
      name: "ENG-01",
      owner: "Eli Haddad",
      department: :engineering,
      seats: seats_for([:quill], today),
      installs: [weekly(:quill, 6), weekly(:flowline, 90)],
    },
    Machine {
      name: "FIN-01",
      owner: "Fay Lindqvist",
      department: :finance,
      seats: seats_for([:quill, :tally], today),
      installs: [weekly(:quill, 3), weekly(:tally, 0)],
    },
    Machine {
      name: "FIN-02",
      owner: "Gus Moreau",
      department: :finance,
      seats: seats_for([:office_suite, :gantry], today),
      installs: [weekly(:quill, 0), weekly(:tally, 1), weekly(:gantry, 91)],
    },
  ]
}

fn weekly(app: App, last_use: DaysAgo) -> Install {
  Install(app, List.filled_by(20, week => last_use + 7 * week))
}
