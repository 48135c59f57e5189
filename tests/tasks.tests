// Several tasks share one Filter, and each has its own Context.
import tasks
import verbosity { Context, Directive, DirectiveId, Filter, Site, SiteId }

type Diagnostics { filter: Filter }

shared port Shared = Diagnostics { add, renew, remove_expired, is_enabled }

fn Diagnostics.add(edit self, directive: Directive) { _ = @filter.add(directive) }
fn Diagnostics.remove_expired(edit self, now: Moment) { _ = @filter.remove_expired(now) }

fn Diagnostics.renew(edit self, id: DirectiveId, now: Moment, duration: Duration) -> Moment? {
  @filter.renew(id, now, duration)
}

fn Diagnostics.is_enabled(self, site: SiteId, context: Context, now: Moment) -> Bool {
  @filter.is_enabled(site, context, now)
}

// Handles one long request, and returns the minutes at which its event was enabled.
fn serve(site: SiteId, customer: Str) -> List<Int> {
  var context = Context.new(), minutes = List<Int>()
  request = context.enter("request", [("customer", customer)])
  for minute in 0..8 {
    if minute == 6 { context.leave(request) }
    if Shared.is_enabled(site, context, Clock.now()) { minutes.push(minute) }
    _ = Timer.sleep(1m)
  }

  minutes
}

// Waits, turns on detail for a customer, and cleans up a minute after that has expired.
fn operate(customer: Str, delay: Duration, length: Duration) {
  _ = Timer.sleep(delay)
  expires = Clock.now() + length
  Shared.add(Directive { fields: [("customer", customer)], level: :debug, expires })
  _ = Timer.sleep(length + 1m)
  Shared.remove_expired(Clock.now())
}

test "requests that run at the same time each get their own customer's detail" {
  var filter = Filter.new(:info)
  site = filter.register(Site { component: "db", level: :debug })
  with Shared = Diagnostics { filter } {
    // To a package that's only told the time, a jump of the clock is the same as time passing.
    (acme, bolt, core, _, _) = simulate(
      except: [:clock_jump],
      () => tasks.all(
        () => serve(site, "acme"),
        () => serve(site, "bolt"),
        () => serve(site, "core"),
        () => operate("acme", 30s, 2m),
        () => operate("bolt", 90s, 10m),
      ),
    )

    expect acme == [1, 2] and bolt == [2, 3, 4, 5] and core == []
  }
}

test "of renewals at the same time, the longest counts, and a late one never does" {
  var filter = Filter.new(:info)
  start = Moment.epoch()
  site = filter.register(Site { component: "db", level: :debug })
  running = filter.add(Directive { level: :debug, expires: start + 10m })
  ended = filter.add(Directive { level: :off, expires: start + 5m })
  now = start + 8m
  with Shared = Diagnostics { filter } {
    (short, long, late, _) = simulate(
      () => tasks.all(
        () => Shared.renew(running, now, 10m),
        () => Shared.renew(running, now, 20m),
        () => Shared.renew(ended, now, 30m),
        () => Shared.remove_expired(now),
      )
    )

    expect (short == now + 10m or short == long) and long == now + 20m and late is none
    expect Shared.is_enabled(site, Context.new(), now + 20m - 1us)
    expect not Shared.is_enabled(site, Context.new(), now + 20m)
  }
}

// A port drops a method's default arguments, so giving one to a check would break its callers.
shared port Checks = Filter { check, is_enabled, is_enabled_with }

test "tasks that share a request don't see the fields of one another's events" {
  var filter = Filter.new(:info), context = Context.new()
  site = filter.register(Site { component: "db", level: :debug })
  _ = filter.add(verbosity.parse("debug in request then where status=500", Moment.epoch())[0])
  _ = context.enter("request")
  statuses: List<Text> = ["500", "200", "500", "404"]
  with Checks = filter {
    answers = simulate(() => tasks.map(statuses, status => {
      Checks.is_enabled_with(site, context, Moment.epoch(), [("status", status)])
    }))

    expect answers == [true, false, true, false]
    expect not Checks.is_enabled(site, context, Moment.epoch())
    expect not Checks.check(
      Site { component: "db", level: :debug },
      context,
      Moment.epoch(),
    ).is_enabled
  }
}
