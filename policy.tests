import ./context { Context, Field }
import ./directive { Step }
import ./tests/setup { noon }

const acme: Field = ("customer", "acme")
const europe: Field = ("region", "eu")

fn policy_of(directives: [Directive]) -> Policy {
  var policy = Policy.new(:warn), change = Change.new()
  for directive in directives { _ = policy.add(directive, edit change) }
  policy
}

// Decides a debug event of db.pool, during a request from acme in Europe.
fn decide(directives: [Directive], now: Moment = noon) -> Decision {
  var context = Context.new()
  _ = context.enter("request", [acme, europe])
  policy_of(directives)
    .decide(Site { component: "db.pool", level: :debug }, context.operations, now)
}

test "the default decides when no directive applies" {
  policy = policy_of([Directive { component: "http", level: :trace }])
  level = each(Level.all)
  expect policy.decide(Site { component: "db", level }, [], noon)
    == Decision { is_enabled: level is :error | :warn, directive: none }
}

test "precedence doesn't depend on the order of adding" {
  weakest_first: List<Directive> = [
    Directive { level: :off },
    Directive { component: "db", level: :off },
    Directive { component: "db.pool", level: :off },
    Directive { operation: "request", level: :off },
    Directive { fields: [acme, acme], level: :off },
    Directive { operation: "request", fields: [acme], level: :off },
    Directive { fields: [acme, europe], level: :off },
    Directive { level: :off, expires: noon + 1h },
    Directive { component: "db", level: :off, expires: noon + 1m },
  ]

  stronger = each(1..weakest_first.size)
  loser = weakest_first[each(0..stronger)]
  winner = Directive { ..weakest_first[stronger], level: :debug }
  expect decide([winner, loser]) == Decision { is_enabled: true, directive: DirectiveId(1) }
  expect decide([loser, winner]) == Decision { is_enabled: true, directive: DirectiveId(2) }
}

test "fields are summed over the steps, and then the steps that name an operation count" {
  var context = Context.new()
  for _ in 0..3 { _ = context.enter("retry", [acme, europe]) }
  retry = Step { operation: "retry" }
  for_acme = Step { fields: [acme, acme] }
  weakest_first: List<Directive> = [
    Directive { component: "db", operation: "retry", level: :off },
    Directive { operation: "retry", later_steps: [retry], level: :off },
    Directive { operation: "retry", later_steps: [retry, retry], level: :off },
    Directive { fields: [acme], level: :off },
    Directive { operation: "retry", later_steps: [for_acme], level: :off },
    Directive { component: "db", operation: "retry", fields: [acme], level: :off },
    Directive { fields: [acme], later_steps: [retry, retry], level: :off },
    Directive { fields: [acme], later_steps: [for_acme], level: :off },
    Directive { component: "db", fields: [acme, europe], level: :off },
    Directive { level: :off, expires: noon + 1m },
  ]

  stronger = each(1..weakest_first.size)
  policy = policy_of([weakest_first[stronger], weakest_first[each(0..stronger)]])
  expect policy.decide(Site { component: "db", level: :debug }, context.operations, noon).directive
    == DirectiveId(1)
}

test "the newer of two equals wins, even if it turns detail down" {
  expect decide([Directive { level: :debug }, Directive { level: :info }])
    == Decision { is_enabled: false, directive: DirectiveId(2) }
}

test "overrides uncover one another as they expire" {
  directives: List<Directive> = [
    Directive { component: "db", level: :info },
    Directive { component: "db", level: :debug, expires: noon + 10m },
    Directive { component: "db", level: :off, expires: noon + 1m },
  ]

  expect decide(directives, noon) == Decision { is_enabled: false, directive: DirectiveId(3) }
  expect decide(directives, noon + 1m) == Decision { is_enabled: true, directive: DirectiveId(2) }
  expect decide(directives, noon + 10m) == Decision { is_enabled: false, directive: DirectiveId(1) }
}

test "a removed directive's id isn't used again" {
  var policy = policy_of([Directive { level: :info }]), change = Change.new()
  expect policy.remove_where(rule => rule.id == DirectiveId(1), edit change).size == 1
  expect policy.add(Directive { level: :info }, edit change) == DirectiveId(2)
}

test "the default can't be removed" {
  var policy = policy_of([Directive { level: :off }]), change = Change.new()
  expect policy.remove_where(_ => true, edit change).size == 1
  expect policy.classify(Site { component: "db", level: :warn }) == :always
}

fn Policy.classify(self, site: Site) -> Classification { @tally(site).classification() }

// Classifies a debug event of db.pool.
fn classify(directives: [Directive]) -> Classification {
  policy_of(directives).classify(Site { component: "db.pool", level: :debug })
}

const debug_for_acme = Directive { component: "db", fields: [acme], level: :debug }

expect classify([]) == :never
expect classify([Directive { component: "db", level: :debug }]) == :always
expect classify([debug_for_acme]) == :conditional

test "an override makes a site conditional, even with no operation or fields" {
  expect classify([Directive { level: :debug, expires: each(noon, end_of_time) }]) == :conditional
}

test "a directive that silences an operation makes a site conditional" {
  expect classify([Directive { level: :debug }, Directive { operation: "health", level: :off }])
    == :conditional
}

test "a directive that can't change the answer doesn't make a site conditional" {
  expect classify([Directive { ..debug_for_acme, level: :info }]) == :never
  expect classify([Directive { ..debug_for_acme, component: "http" }]) == :never
  expect classify([debug_for_acme, Directive { level: :trace }]) == :always
  expect classify([Directive { level: :debug, expires: Moment.epoch() - (1 << 59) * 1us }])
    == :never
}

test "a directive that's hidden for all of its life doesn't make a site conditional" {
  hidden = Directive { ..debug_for_acme, expires: noon }
  expect classify([hidden, Directive { ..hidden, level: :info }]) == :never
  expect classify([hidden, Directive { ..hidden, level: :info, expires: noon - 1us }])
    == :conditional
}

test "the order and the repeats of its fields don't keep a directive from being hidden" {
  hidden = Directive { fields: [acme, europe], level: :debug }
  expect classify([hidden, Directive { fields: [europe, acme, europe], level: :info }]) == :never
}

test "only a directive with the very same steps hides one that has several" {
  query = Step { operation: "query", fields: [acme, europe] }
  retry = Step { operation: "retry" }
  chain = Directive { operation: "request", later_steps: [retry, query], level: :debug }
  quiet = Directive { ..chain, level: :info }
  same: List<Step> = [retry, Step { ..query, fields: [europe, acme, europe] }]
  expect classify([chain, Directive { ..quiet, later_steps: same }]) == :never

  later_steps: List<Step> = each(
    [],
    [query],
    [query, retry],
    [retry, query, retry],
    [retry, Step { ..query, operation: "job" }],
    [retry, Step { ..query, fields: [acme] }],
    [Step { ..retry, fields: [acme] }, Step { ..query, fields: [europe] }],
  )

  expect classify([chain, Directive { ..quiet, later_steps }]) == :conditional
}

test "a longer component only hides a directive from the sites that it covers" {
  quiet = Directive { ..debug_for_acme, level: :info }
  expect classify([Directive { ..quiet, component: "db.pool" }, debug_for_acme]) == :never
  expect classify([Directive { ..quiet, component: "db.query" }, debug_for_acme]) == :conditional
}

test "a directive isn't hidden by one that asks for more or less, or by an override" {
  rival = each(
    Directive { component: "db.pool", level: :off },
    Directive { fields: [acme, europe], level: :off },
    Directive { operation: "request", fields: [acme], level: :off },
    Directive { ..debug_for_acme, level: :off, expires: end_of_time },
  )

  expect classify([debug_for_acme, rival]) == :conditional
}

test "removing a directive uncovers the one that it hid" {
  var policy = policy_of([debug_for_acme, Directive { ..debug_for_acme, level: :info }])
  var change = Change.new()
  _ = policy.remove_where(rule => rule.id == DirectiveId(2), edit change)
  expect policy.classify(Site { component: "db", level: :debug }) == :conditional
}

const info_limit = Directive { level: :info, is_limit: true }

test "a limit beats the strongest override, whichever came first" {
  override = Directive { ..debug_for_acme, component: "db.pool", expires: end_of_time }
  expect decide([info_limit, override]) == Decision { is_enabled: false, directive: DirectiveId(1) }
  expect decide([override, info_limit]) == Decision { is_enabled: false, directive: DirectiveId(2) }
  expect classify([override, info_limit]) == :never
}

test "a limit has no say about a level that it includes, or another component" {
  limit =
    each(Directive { ..info_limit, level: :debug }, Directive { ..info_limit, component: "d" })
  expect decide([limit]) == Decision { is_enabled: false, directive: none }
  expect decide([debug_for_acme, limit]) == Decision { is_enabled: true, directive: DirectiveId(1) }
  expect classify([limit]) == :never and classify([debug_for_acme, limit]) == :conditional
}
