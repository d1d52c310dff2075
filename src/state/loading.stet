// Taking a crate aboard, and throwing one away.
part of state

fn State.load(edit self, party_leader: Text?) -> Crate {
  // **A crate is loaded exactly when none of the refusals applies,** and its clock starts then.
  spec here = (old @country).outpost_beside((old @railway).front_square())?.square
  claim succeeds
    == (old @railway.speed == 0
      and here is some(origin)
      and (old @freight).is_waiting(origin)
      and party_leader is none
      and 4 * (old @freight.aboard.size + 1) <= (old @village).population())
  claim if succeeds {
    here is some(origin)
      and @freight.last_number == old @freight.last_number + 1
      and @freight.aboard
        == old @freight.aboard + [
          Crate {
            origin,
            destination: @country.crate_destination(origin),
            loaded_at: @ticks,
            number: @freight.last_number,
          },
        ]
  }

  claim identical(self, State { ..old self, freight: @freight })
  claim if (old self).has_sound_freight() { @has_sound_freight() }

  if @railway.speed > 0 { fail StillRolling {} }
  outpost = @country.outpost_beside(@railway.front_square()) else fail Hitch.no_outpost
  origin = outpost.square
  if not @freight.is_waiting(origin) { fail Hitch.no_crate_left(outpost.name) }
  if party_leader is some(leader) { fail Hitch.villagers_out(leader) }
  if @freight.aboard.size >= room_for(@village.population()) { fail Hitch.no_room }
  @freight.load(origin, @country.crate_destination(origin), @ticks)
}

fn State.drop(edit self, number: Int) -> Crate {
  claim identical(self, State { ..old self, freight: @freight })
  claim if (old self).has_sound_freight() { @has_sound_freight() }

  @freight.drop(number)
}
