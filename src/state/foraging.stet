// The timber that a party brings. Who is out isn't saved, and is kept by the crew module.
part of state

// Returns how much timber the villagers brought in.
pub fn State.forage(edit self) -> Size fails StillRolling {
  // **Foraging brings one timber for every two villagers,** unless the engine is rolling.
  claim succeeds == (old @railway.speed == 0)
  claim if succeeds {
    result == (old @village).population() / 2 and @village.timber == old @village.timber + result
  }

  // It changes nothing else.
  claim @village.coal == old @village.coal and @village.food == old @village.food
  claim @village.settlers == old @village.settlers
  claim identical(self, State { ..old self, village: @village })

  if @railway.speed > 0 { fail StillRolling {} }
  @village.forage()
}
