// A helper for upgrade.tests. It stands in for the first release, to write more data than could be
// committed. It saves the same rows, with no known owners and no extra days.
import server/rules
import server/saved_state { Tx }
import server/scenarios { start }
import server/store
import ./calendar { Calendar, Today }
import ./cases { Application, Case }
import ./history { Entry, Event, History, Kind }
import ./parties { Party, TypedId }
import ./people { Person }
import ./scenes { admin_setting, main_with_small_store, on_march }
import ./state { Agency }
import ./terms { RequestRules, Terms }
import ./ties { Ties }

type OldState {
  agencies: store.Table<Text, Agency> = store.Table(),
  people: store.Table<Text, Person> = store.Table(),
  cases: store.Table<Text, Case> = store.Table(),
  history: History = History(),
}

OldState is store.Tables

OldState is saved_state.Stored {
  fn rules(_before: OldState, _after: OldState, edit _tx: Tx) {}
}

const database = saved_state.Database<OldState>.new()
const march_1 = 20_878
const march_15 = march_1 + 14

const fire_terms = Terms {
  limit_days: 10,
  counting: :working_days,
  by_default: :approved,
  requests: RequestRules { max_count: 3, within_days: 10 },
}

fn party(id: Str) -> Party {
  typed = TypedId.of(id.pad_start(64, 'X')) else panic("that's an id")
  Party { id: parties.id_of(typed), name: "Pat" }
}

// Adds a long case, which Fay took on March 1 and asked about on her last day.
fn OldState.add_case(edit self, id: Str, number: Int, owners: Int) {
  application = Application {
    license_type: "restaurant",
    description: "🍜".repeat(4000),
    business: party("B{number}"),
  }

  var case = Case("ann", march_1, application, List.filled_by(owners, at => party("P{at}")))
  case.refer("fire", fire_terms, march_1)
  case.assign("fire", "fay", Ties(), Today { day: march_1, calendar: Calendar() })

  // This holiday leaves her the one day that she was given, without its being marked as extra.
  var calendar = Calendar()
  calendar.set_holiday(march_1 + 1, "Invented", march_1)
  case.ask("fire", "fay", "Why?", Today { day: march_15, calendar })
  @cases.put(id, case)
  for (kind, on) in [(Kind.referred, march_1), (:information_requested, march_15)] {
    entry = Entry { event: Event { kind, agency: "fire" }, on, by: none, recorded_at: none }
    @history.append(id, entry)
  }
}

fn write_data(size: Int, owners: Int) {
  with saved_state.Store = database.open() {
    database.change(rules.no_caller(), (state, tx) => {
      state.agencies.put("fire", Agency { name: "Fire", terms: fire_terms })
      state.people.put("ann", Person {
        name: "Ann",
        role: :applicant,
        agency: none,
        token_hash: none,
      })

      state.people.put("fay", Person {
        name: "Fay",
        role: :officer,
        agency: "fire",
        token_hash: none,
      })

      for number in 0..size { state.add_case(tx.new_id(), number, owners) }
    })

    database.close()
  }
}

fn either_release() -> u8 {
  [size, owners] = Env.args().filter_map(arg => arg.to_int()) else return main_with_small_store()
  write_data(size, owners) catch _ { return 1 }
  0
}

// Runs a scene on March 16, with `size` such cases on the disk, and the server yet to start. About
// 30 of them are more than its store saves in one change.
pub fn with_old_cases(size: Int, owners: Int, scene: fn()) {
  scenarios.run(either_release, autostart: false, settings: [admin_setting, "DATA=data"], () => {
    on_march(16)
    expect scenarios.run_command("{size} {owners}").exit_code == 0
    scene()
  })
}
