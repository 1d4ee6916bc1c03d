// A commission is four rugs whose scores add up toward a goal. It's told of a round only once that
// is over, and of one that's called off only its number, so it has no secrets.
import calls
import server/store
import ../share/commission_kinds { CommissionKind, place_count }
import ../share/rug_sizes { RugSize }
import ./round { Holder }

// A finished round. `caller` is whoever the host picked, even if they then handed over.
pub data Woven { round_number: Int, size: RugSize, score: Int, caller: Holder }

pub type SecondChance = unspent | set_aside(rug: Woven) | called_off

pub type Outcome = delivered | fell_short | given_up

// The total and the outcome aren't saved, since they follow from the rest. The goal is copied here,
// so that a commission stays as it ended if that's tuned.
pub type Commission {
  pub readonly number: Int,
  pub readonly kind: CommissionKind,
  pub readonly goal: Int,

  // Those that are filled. One that a called-off round has filled with 0 is none.
  pub readonly places: List<Woven?> = [],
  pub readonly second_chance: SecondChance = :unspent,

  // The number of the latest of its rounds to be finished or called off.
  pub readonly last_round: Int? = none,
  pub readonly is_given_up: Bool = false,
} where places.size <= place_count

pub Commission is store.Row

pub fn Commission.new(number: Int, kind: CommissionKind) -> Commission {
  Commission { number, kind, goal: kind.goal }
}

// ## How it stands

pub fn Commission.total(self) -> Int { @places.sum(place => place?.score else 0) }

pub fn Commission.has_second_chance(self) -> Bool { @second_chance is :unspent }

pub fn Commission.outcome(self) -> Outcome? {
  // Friends who meet the goal always win, and nobody else does.
  claim (result == :delivered) == (@places.size == place_count and @total() >= @goal)

  // It never ends early by itself, or takes an unspent second chance from friends who are short.
  claim if result is not none and result != :delivered {
    @is_given_up or (@places.size == place_count and not @has_second_chance())
  }

  if @places.size < place_count {
    return if @is_given_up { :given_up } else { none }
  }

  if @total() >= @goal { return :delivered }
  if @is_given_up or not @has_second_chance() { :fell_short } else { none }
}

pub fn Commission.is_open(self) -> Bool { @outcome() is none }

// Returns none once all four places are filled.
pub fn Commission.next_size(self) -> RugSize? { @kind.sizes.get(@places.size) }

// The rug that the second chance could set aside now.
pub fn Commission.rug_to_set_aside(self) -> Woven? {
  if @has_second_chance() { try @places.last() } else { none }
}

// Whether perfect play could reach the goal, with the second chance if it's needed.
pub fn Commission.is_within_reach(self) -> Bool {
  to_weave = @kind.sizes[@places.size..].sum(size => size.perfect_score())
  to_regain = @rug_to_set_aside().map(rug => rug.size.perfect_score() - rug.score) else 0
  @total() + to_weave + to_regain >= @goal
}

// All of its finished rounds, whether or not they still count.
pub fn Commission.rugs(self) -> List<Woven> {
  var rugs = @places.filter_map(place => place)
  if @second_chance is :set_aside(rug) { rugs.push(rug) }
  rugs
}

fn Commission.times_picked(self, member_id: Str) -> Int {
  @rugs().count(rug => rug.caller == :person(member_id))
}

// Whose turn it is to call. The members are in the order that they joined.
pub fn Commission.next_caller(self, member_ids: [Text]) -> Text {
  claim any at in 0..member_ids.size {
    member_ids[at] == result and every i, other in member_ids {
      @times_picked(result) < @times_picked(other)
        or (@times_picked(result) == @times_picked(other) and at <= i)
    }
  }

  member_ids.min_by(id => @times_picked(id)) else panic("a workshop has a member")
}

// ## Its rounds

pub fn Commission.fill(edit self, rug: Woven) {
  require @is_open() and @next_size() == rug.size

  @places.push(rug)
  @last_round = rug.round_number
}

pub fn Commission.call_off(edit self, round_number: Int) {
  require @is_open() and @places.size < place_count

  if @has_second_chance() { @second_chance = :called_off } else { @places.push(none) }
  @last_round = round_number
}

// ## The host's decisions

pub fn Commission.set_aside(edit self) {
  require @is_open()

  if not @has_second_chance() { fail calls.invalid("The second chance is spent.") }
  rug = @rug_to_set_aside() else fail calls.invalid("This commission has no rug to set aside.")
  @second_chance = :set_aside(rug)
  _ = @places.pop()
}

pub fn Commission.give_up(edit self) {
  require @is_open()

  @is_given_up = true
}

// ## Finding the best

// Those that were delivered, by the workshop's id, the kind's name and the total.
pub data CommissionIndexes { delivered: store.Index<(Text, Text, Int)> }

pub CommissionIndexes is store.Indexes<(Text, Int), Commission> {
  fn add_keys(edit self, key: (Text, Int), commission: Commission) {
    if commission.outcome() == :delivered {
      @delivered.add((key.0, commission.kind.name, commission.total()))
    }
  }
}
