// The tasks that jobs are made of.
part of state

pub type Task =
  | lift
  | pass
  | lay(Piece)
  | lay_stake(Piece)  // It's refused unless this piece is still the one that's staked next.
  | take_back
  | survey
  | stake(List<Piece>)
  | unstake(Size?)  // With no count, it's for all of them.
  | load
  | drop(number: Int)

// What a task did, which `reports.work` puts into words.
pub type Deed =
  | lifted(Rail)
  | passed(Rail)
  | laid(shape: Shape, timber: Size, has_left_stakes: Bool)
  | took_back(Kind)
  | surveyed
  | staked(pieces: Size)
  | pulled_up(stakes: Size)
  | loaded(Crate)
  | dropped(Crate)

pub fn State.perform(edit self, task: Task, party_leader: Text? = none) -> Deed {
  // **Laying a piece takes its price in timber.** No other task touches the stores, so taking a
  // piece back returns nothing.
  claim if succeeds {
    @village.timber - old @village.timber == match task {
      :lay(piece) | :lay_stake(piece) => -(old @country).timber_for(piece)
      else => 0
    }
  }

  claim @village.coal == old @village.coal and @village.food == old @village.food
  claim @village.settlers == old @village.settlers and identical(@calls, old @calls)

  // No work moves the engine, and only laying and taking back change the order of the rails.
  claim @railway.speed == old @railway.speed
    and @railway.front_piece() == (old @railway).front_piece()
  claim if task is not :lay(_) | :lay_stake(_) | :take_back {
    @railway.circuit() == (old @railway).circuit()
  }

  // No work touches the throttle or the halt, or leaves the engine too fast for the halt.
  claim @throttle == old @throttle and @halt == old @halt
  claim if (old self).can_stop_at_halt() { @can_stop_at_halt() }

  // A piece is laid exactly when the railway accepts it and the village can pay for it.
  claim if task is :lay(piece) | :lay_stake(piece) and succeeds {
    (old @railway).accepts(piece) and @railway.track.last()?.piece == piece
  }

  claim if task is :lay(piece) and (old @railway).accepts(piece) {
    succeeds == ((old @country).timber_for(piece) <= old @village.timber)
  }

  // Along the stakes, it also has to be the one that's staked next.
  claim if task is :lay_stake(piece) and (old @railway).accepts(piece) {
    succeeds
      == ((old @stakes.pieces).first() == piece
        and (old @country).timber_for(piece) <= old @village.timber)
  }

  // No other work is refused without its reason.
  claim if task is :lift { succeeds == ((old @railway).rear_index() > 0) }
  claim if task is :pass { succeeds == (old @railway.stern.size > 0) }
  claim if task is :take_back {
    succeeds
      == ((old @railway).paces_ahead() - railway.rail_length
        >= motion.braking_distance(old @railway.speed))
  }

  claim if task is :survey { succeeds }
  claim if task is :unstake(_) { succeeds == (old @stakes.pieces.size > 0) }
  claim if task is :stake(route) and (old @stakes).can_add(old @railway, route) { succeeds }

  // The stakes stay sound, and are only pulled up by `unstake`, or by laying something else.
  claim if succeeds and (old self).has_sound_stakes() { @has_sound_stakes() }
  claim if succeeds {
    was = old @stakes.pieces
    last_laid = (old @railway.track)[old @railway.track.size - 1].piece
    match task {
      :lay(piece) => @stakes.pieces == if was.first() == piece { was[1..] } else { [] }
      :lay_stake(piece) => was.first() == piece and @stakes.pieces == was[1..]
      :take_back => @stakes.pieces == if was.is_empty() { [] } else { [last_laid] + was }
      :stake(route) => @stakes.pieces == was + route
      :unstake(count) => @stakes.pieces == was[..max(was.size - (count else was.size), 0)]
      else => @stakes.pieces == was
    }
  }

  // A drop takes just its own crate, and only loading and dropping touch the freight.
  claim if task is :drop(number) {
    was = old @freight.aboard
    if succeeds {
      any i, crate in was {
        crate.number == number and @freight.aboard == was[..i] + was[i + 1..]
      }
    } else {
      every crate in was { crate.number != number }
    }
  }

  claim if task is not :load | :drop(_) { identical(@freight, old @freight) }
  claim if (old self).has_sound_freight() { @has_sound_freight() }

  match task {
    :lift => :lifted(@railway.lift())
    :pass => :passed(@railway.pass())
    :lay_stake(piece) if @stakes.pieces.first() != piece => fail BadRoute.stakes_changed
    :lay(piece) | :lay_stake(piece) => {
      @railway.lay(piece)
      timber = @country.timber_for(piece)
      @village.spend_timber(timber)
      was_on_stakes = @stakes.follow(piece)
      :laid(piece.shape, timber, has_left_stakes: not was_on_stakes)
    }
    :take_back => {
      piece = @railway.take_back()
      @stakes.retreat(piece)
      :took_back(piece.shape.kind)
    }
    :survey => {
      @survey()
      :surveyed
    }
    :stake(route) => {
      @stakes.extend(@railway, route)
      @survey()
      :staked(route.size)
    }
    :unstake(count) => :pulled_up(@stakes.pull_up(count else @stakes.pieces.size))
    :load => :loaded(@load(party_leader))
    :drop(number) => :dropped(@drop(number))
  }
}
