import random
import /promotions { compile }
import ./ready { prepare }
import /tests/drawn { Visit }
import /tests/plain { with_holds }

test "a trial costs what an ordinary quote would, if the shop had set its limits" (seed: u64) {
  Visit { offers, cart } = Visit.busy(seed, each(6, 24))
  var rng = random.new(seed)
  var trials = Trials(Rulebook(offers), prepare(cart.lines).ready, Shopper(cart))
  for _ in 0..20 {
    limits: Limits = trials.rules.map(_ => if rng.below(3) == 0 { rng.below(4) } else { none })
    trial = trials.run(limits)
    quote = compile(with_holds(offers, trials.holds(limits))).quote(cart)
    expect trial.total == quote.total
    expect trial.times
      == trials.rules.map(rule => quote.discounts.count(each => each.offer == rule.offer.id))
  }
}
