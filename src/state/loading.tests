import /src/plans
import /src/reports
import ./drivers { attempt, new_journey, travel_to }

test "crates stay aboard when settlers leave, and no more are taken on" {
  var state = new_journey()
  _ = travel_to(edit state, mallow_cross)
  for _ in 0..3 {
    _ = state.village.call_at(state.country.outpost_of(mallow_cross))
  }

  state.stow(Square { x: -500, y: 0 })
  _ = state.perform(:load)
  expect reports.freight(state).contains("Crates: 2 of 2.\n1. For ")

  while state.village.population() > 7 { _ = state.tick() }
  expect reports.freight(state).contains("Crates: 2 of 1.\n1. For ")
  expect reports.freight(state).contains("\n2. For Badger Landing")
  _ = travel_to(edit state, Square { x: 8, y: 15 })
  expect state.perform(:load) fails Hitch.no_room
}

// A drop or a delivery chooses among all the crates that were ever loaded.
type Errand = load | drop(u8) | deliver(u8)
type Errands = List<Errand> where it.size <= 12

test "after any play, each crate is listed and dropped by the number of its loading" (
  seed: u8,
  errands: Errands,
) {
  var state = new_journey(seed)
  for _ in 0..20 {
    _ = state.village.call_at(state.country.outpost_of(mallow_cross))
  }

  // The journey as it was just after each loading, and the numbers of the crates that are aboard.
  var loadings = List<State>(), numbers = List<Int>()
  for errand in [Errand.load, :load] + errands {
    match errand {
      :load => {
        sites = state.country.outposts_around(state.railway.front_square())
        site = sites.first_where(it => state.freight.is_waiting(it.square)) else continue
        _ = travel_to(edit state, site.square)
        if attempt(edit state, :load) {
          loadings.push(copy state)
          numbers.push(loadings.size)
        }
      }
      :drop(choice) => {
        number = choice % loadings.size + 1
        plans.do_planned_task(:drop(number), loadings[number - 1], 0, edit state) catch _ {
          expect not numbers.has(number)
        }

        numbers.retain(it => it != number)
      }
      :deliver(choice) =>
        _ = travel_to(edit state, newest(loadings[choice % loadings.size]).destination)
    }

    // Any crate may have been handed down on the way.
    if errand is not :drop(_) {
      numbers.retain(number => state.freight.aboard.has(newest(loadings[number - 1])))
    }

    shown = reports.crate_lines(state, mallow_cross).map(line => "{line.cut(',').0}")
    expect shown
      == numbers.map(n => "{n}. For {reports.address(newest(loadings[n - 1]), state.country)}")
  }
}

fn newest(state: State) -> Crate { state.freight.aboard.last() else panic("no crate is aboard") }
