// Finds when some changes will next cost more to publish.
import ../share/scale { Band }
import ./duty { Change }
import ./state { Policy }

// The first moment at which the changes cost more than they do now. A waiting scale may lower their
// cost first, and then it has to climb back past what it is now.
pub fn next(changes: [Change], policy: Policy, now: Moment) -> Moment? {
  claim if result is some(moment) { now < moment and is_dearer(changes, policy, moment, now) }
  claim every then: Moment {
    if now <= then and is_dearer(changes, policy, then, now) {
      result is some(moment) and moment <= then
    }
  }

  minutes = cost(changes, policy.scale_at(now), now)
  on_this_scale = first_over(minutes, changes, policy.scale_at(now), now)
  waiting = policy.waiting_at(now) else return on_this_scale
  if on_this_scale is some(moment) and moment < waiting.applies_at { return moment }
  first_over(minutes, changes, waiting.scale, waiting.applies_at)
}

spec fn is_dearer(changes: [Change], policy: Policy, then: Moment, now: Moment) -> Bool {
  total(changes, policy.scale_at(then), then) > total(changes, policy.scale_at(now), now)
}

spec fn total(changes: [Change], scale: [Band], published_at: Moment) -> Int {
  changes.sum(change => change.price(scale, published_at).minutes)
}

proof fn totals_never_fall(changes: [Change], scale: [Band]) {
  claim every early: Moment, late: Moment {
    if early <= late { total(changes, scale, early) <= total(changes, scale, late) }
  }
}

pub fn cost(changes: [Change], scale: [Band], published_at: Moment) -> Int {
  changes.sum(change => change.price(scale, published_at).minutes)
}

// On one scale the cost never falls, and it stops rising once every change has begun. So this
// halves the time between `from` and then.
fn first_over(minutes: Int, changes: [Change], scale: [Band], from: Moment) -> Moment? {
  claim if result is some(moment) { from <= moment and total(changes, scale, moment) > minutes }
  claim every then: Moment {
    if from <= then and total(changes, scale, then) > minutes {
      result is some(moment) and moment <= then
    }
  }

  proof totals_never_fall(changes, scale)
  if cost(changes, scale, from) > minutes { return from }
  var cheap = from, dear = try changes.map(change => change.begins()).max()
  if cost(changes, scale, dear) <= minutes { return none }

  while dear.micros() - cheap.micros() > 1 {
    // The rise is always after `cheap`, and no later than `dear`.
    invariant from <= cheap
      and total(changes, scale, cheap) <= minutes < total(changes, scale, dear)

    middle = cheap + (dear - cheap) / 2
    if cost(changes, scale, middle) > minutes { dear = middle } else { cheap = middle }
  }

  dear
}
