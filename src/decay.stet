// Remembered use, in fixed point.
//
// Nothing is ever scaled down as time passes. Instead each new tick weighs more than the ones
// before it, twice as much with each half-life, which comes to the same thing. So only an account
// that runs has to be updated, and the others keep their order in a run queue.
//
// Such weights would soon overflow. So time is cut into epochs of one half-life, and an amount is
// stored with the epoch whose units it's in. A shift converts it when it's next charged.
import ./numbers { Natural }

pub const binary_places = 20

// What a tick weighs at the start of an epoch.
pub const one_tick = 1 << binary_places

// A tick weighs under 2^21 and an amount halves with each epoch, so with this many ticks in an
// epoch an amount stays under 2^62.
pub const max_half_life = 1_000_000_000_000

const steps_per_epoch = 1024
const step_weights: List<Weight> = List.filled_by(steps_per_epoch, step => weight_of_step(step))

pub type HalfLife = Int where 1 <= it <= max_half_life
type Weight = Int where one_tick <= it < 2 * one_tick

// What one particular tick adds to the use of those who are charged for it.
pub data Charge { weight: Weight, epoch: Natural }

pub type Use { pub readonly amount: Natural, pub readonly epoch: Natural }

// A use in the units of the first epoch. At any time, what's remembered of every account is this
// over the same divisor, so it's what the claims compare.
pub spec fn Use.exact(self) -> Int { @amount * pow2(@epoch) }

// An exact use after some more ticks. It's first rounded down to the units of their epoch.
pub spec fn charged(use: Int, ticks: Int, charge: Charge) -> Int {
  opaque

  claim if ticks > 0 { result > use }
  claim if ticks == 0 { result == use }

  unit = pow2(charge.epoch)
  if ticks == 0 { use } else { (use / unit + ticks * charge.weight) * unit }
}

// Charging for some ticks at once is the same as charging for them in two parts.
pub proof fn charges_add_up(use: Int, first: Int, second: Int, charge: Charge) {
  require first >= 0, second >= 0
  claim charged(charged(use, first, charge), second, charge) == charged(use, first + second, charge)
}

fn weight_of_step(step: Int) -> Weight {
  growth = F64(2).pow(F64(step) / F64(steps_per_epoch))
  (growth * F64(one_tick)).round().to_int() else panic("a weight is finite")
}

pub fn Charge.at(tick: Natural, half_life: HalfLife) -> Charge {
  claim result.epoch * half_life <= tick < (result.epoch + 1) * half_life

  step = tick % half_life * steps_per_epoch / half_life
  Charge { weight: step_weights[step], epoch: tick / half_life }
}

// True if each of these ticks has this charge.
pub spec fn is_steady(start: Natural, end: Natural, half_life: HalfLife, charge: Charge) -> Bool {
  every tick in start..end { Charge.at(tick, half_life) == charge }
}

// Returns the first tick after this one whose charge may be different.
pub fn next_change(tick: Natural, half_life: HalfLife) -> Natural {
  claim result > tick and is_steady(tick, result, half_life, Charge.at(tick, half_life))

  into_epoch = tick % half_life
  next_step = into_epoch * steps_per_epoch / half_life + 1

  tick - into_epoch + (next_step * half_life).ceil_div(steps_per_epoch)
}

pub fn Use.of(amount: Natural, epoch: Natural) -> Use { Use { amount, epoch } }

pub fn Use.new() -> Use { Use { amount: 0, epoch: 0 } }

pub fn Use.plus(self, charge: Charge, ticks: Natural = 1) -> Use {
  require @epoch <= charge.epoch, ticks > 0

  // What's rounded off the old use never outweighs the charge.
  claim result.exact() > @exact()
  claim result.exact() == charged(@exact(), ticks, charge)

  Use { amount: @amount_in(charge.epoch) + ticks * charge.weight, epoch: charge.epoch }
}

// Returns what's left of the use at a tick, where `one_tick` stands for one tick of use.
pub fn Use.remembered(self, tick: Natural, half_life: HalfLife) -> i128 {
  claim result == left_of(@exact(), Charge.at(tick, half_life))

  now = Charge.at(tick, half_life)
  i128(@amount_in(now.epoch)) * one_tick / now.weight
}

spec fn left_of(use: Int, now: Charge) -> Int { use / pow2(now.epoch) * one_tick / now.weight }

// The schedulers compare exact uses, and the report shows what's remembered. The two never
// disagree.
pub proof fn less_use_is_remembered_less(a: Use, b: Use, tick: Natural, half_life: HalfLife) {
  require a.exact() <= b.exact(), max(a.epoch, b.epoch) <= tick / half_life
  claim a.remembered(tick, half_life) <= b.remembered(tick, half_life)
}

pub fn Use.amount_in(self, epoch: Natural) -> Natural {
  require @epoch <= epoch
  claim result * pow2(epoch) <= @exact() < (result + 1) * pow2(epoch)
  claim result == @exact() / pow2(epoch)

  proof pow2_of_sum(epoch - @epoch, @epoch)
  Int(halved(@amount, epoch - @epoch))
}

fn halved(amount: i128, times: Natural) -> i128 {
  require amount >= 0
  claim 0 <= result <= amount
  claim result * pow2(times) <= amount < (result + 1) * pow2(times)

  proof pow2_is_shift(times)
  if times >= 127 {
    proof pow2_is_shift(127)
    return 0
  }

  amount >> times
}

// Compares a / a_shares with b / b_shares, and returns a number with the sign of the difference.
// It's exact however far apart their epochs are, so the passing of time never changes the answer.
pub fn compare_per_share(a: Use, a_shares: Natural, b: Use, b_shares: Natural) -> i128 {
  claim (result < 0) == (a.exact() * b_shares < b.exact() * a_shares)
  claim (result > 0) == (a.exact() * b_shares > b.exact() * a_shares)

  left = i128(a.amount) * b_shares
  right = i128(b.amount) * a_shares
  if a.epoch == b.epoch {
    left - right
  } else if a.epoch > b.epoch {
    proof pow2_of_sum(a.epoch - b.epoch, b.epoch)
    compare_with_older(left, right, a.epoch - b.epoch)
  } else {
    proof pow2_of_sum(b.epoch - a.epoch, a.epoch)
    0 - compare_with_older(right, left, b.epoch - a.epoch)
  }
}

// True if `a` still has less use per share than `b` after each of these ticks but the last.
pub spec fn stays_below(
  a: Int,
  a_shares: Int,
  b: Int,
  b_shares: Int,
  ticks: Int,
  charge: Charge,
) -> Bool {
  every done in 1..ticks { charged(a, done, charge) * b_shares < b * a_shares }
}

// Returns the most ticks, up to `most`, for which `a` is sure to stay below `b`.
pub inline fn lead_per_share(
  a: Use,
  a_shares: Natural,
  b: Use,
  b_shares: Natural,
  charge: Charge,
  most: Natural,
) -> Natural {
  require b.epoch <= charge.epoch, b_shares > 0, most > 0
  claim 0 < result <= most
  claim stays_below(a.exact(), a_shares, b.exact(), b_shares, result, charge)

  proof pow2_of_sum(charge.epoch - b.epoch, b.epoch)
  limit = halved(i128(b.amount) * a_shares, charge.epoch - b.epoch)
  gap = limit - i128(a.amount_in(charge.epoch)) * b_shares
  stride = i128(charge.weight) * b_shares
  if gap <= stride { return 1 }

  ticks = Int(min((gap - 1) / stride + 1, i128(most)))
  prove limit * pow2(charge.epoch) <= b.exact() * a_shares
  prove every done in 1..ticks {
    charged(a.exact(), done, charge) * b_shares < limit * pow2(charge.epoch)
  } by {
    charge_is_under(a.exact(), b_shares, done, charge, limit)
  }

  ticks
}

proof fn charge_is_under(use: Int, shares: Int, ticks: Int, charge: Charge, limit: Int) {
  require ticks > 0, (use / pow2(charge.epoch) + ticks * charge.weight) * shares < limit
  claim charged(use, ticks, charge) * shares < limit * pow2(charge.epoch)
}

fn compare_with_older(newer: i128, older: i128, epochs: Natural) -> i128 {
  require newer >= 0, older >= 0
  claim -1 <= result <= 1
  claim (result < 0) == (newer * pow2(epochs) < older)
  claim (result > 0) == (newer * pow2(epochs) > older)

  if newer > halved(older, epochs) { return 1 }
  if older > 0 and newer <= halved(older - 1, epochs) { -1 } else { 0 }
}
