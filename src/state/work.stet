// The tasks that jobs are made of.
part of state

pub type Task =
  | lift
  | pass
  | lay(Piece)
  | lay_stake(Piece)  // It's refused unless this piece is still the one that's staked next.
  | take_back
  | survey
  | stake(List<Piece>)
  | unstake(Size?)  // With no count, it's for all of them.
  | load
  | drop(number: Int)

// What a task did, which `reports.work` puts into words.
pub type Deed =
  | lifted(Rail)
  | passed(Rail)
  | laid(shape: Shape, timber: Size, has_left_stakes: Bool)
  | took_back(Kind)
  | surveyed
  | staked(pieces: Size)
  | pulled_up(stakes: Size)
  | loaded(Crate)
  | dropped(Crate)

pub fn State.perform(edit self, task: Task, party_leader: Text? = none) -> Deed {
  // These are spelled out in work_specs.stet.
  claim work_is_refused_for_cause(old self, task, succeeds)
  claim work_leaves_the_engine_alone(old self, self)
  claim work_keeps_the_rails_in_order(old self, self, task, succeeds)
  claim work_costs_only_its_timber(old self, self, task, succeeds)
  claim if succeeds { work_keeps_the_stakes(old self, self, task) }
  claim work_keeps_the_freight(old self, self, task, succeeds)

  match task {
    :lift => :lifted(@railway.lift())
    :pass => :passed(@railway.pass())
    :lay_stake(piece) if @stakes.pieces.first() != piece => fail BadRoute.stakes_changed
    :lay(piece) | :lay_stake(piece) => {
      @railway.lay(piece)
      timber = @country.timber_for(piece)
      @village.spend_timber(timber)
      was_on_stakes = @stakes.follow(piece)
      :laid(piece.shape, timber, has_left_stakes: not was_on_stakes)
    }
    :take_back => {
      piece = @railway.take_back()
      @stakes.retreat(piece)
      :took_back(piece.shape.kind)
    }
    :survey => {
      @survey()
      :surveyed
    }
    :stake(route) => {
      @stakes.extend(@railway, route)
      @survey()
      :staked(route.size)
    }
    :unstake(count) => :pulled_up(@stakes.pull_up(count else @stakes.pieces.size))
    :load => :loaded(@load(party_leader))
    :drop(number) => :dropped(@drop(number))
  }
}
