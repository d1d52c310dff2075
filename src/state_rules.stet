// What every change to the journey has to obey, including those of commands that are added later.
part of state

pub State is saved_state.Stored {
  // This runs after every change, and nothing is saved if a rule is broken. Each `proved require`
  // shows that no change can break its rule.
  fn rules(before: State, after: State, edit tx: saved_state.Tx) {
    kept_country = tx.keeps_rule("the country never changes", keeps_country(before, after))
    proved require kept_country

    kept_calls = tx.keeps_rule(
      "a call at an outpost is never forgotten or repeated",
      after.calls.all_old_rows(before.calls, _ => false),
    )
    proved require kept_calls

    kept_map = tx.keeps_rule("the map never loses anything", after.atlas.keeps_all_of(before.atlas))
    proved require kept_map
  }
}

fn keeps_country(before: State, after: State) -> Bool {
  not before.has_begun or (after.has_begun and after.country == before.country)
}
