// The task that looks after one service for as long as the program runs.
import tasks
import ./config { Config }
import ./deploy { Deployer }
import ./log
import ./quiet { Quiet }
import ./survey { Outlook, Survey }
import ./upkeep { Upkeep }

type Watcher {
  upkeep: Upkeep,
  quiet: Quiet,
  retry_delay: Duration,
  // When to go on with a change that a fault interrupted, if there may be one.
  retry: MonotonicTime? = none,
  // Why the service is held, so that it's logged once and not at every poll.
  hold: Text? = none,
}

// Fails with NoAnswer when the task is canceled, and doesn't end otherwise.
pub fn watch(config: Config, take deployer: Deployer) -> never {
  // It watches the deployer's own service, and a quiet spell is as long as the config says.
  claim before Survey.new(_, service) { identical(service, deployer.service) }
  claim before Quiet.new(spell) { spell == config.quiet.length }
  claim never uses Quiet.observe except [Watcher.observe]

  var watcher = Watcher {
    upkeep: Upkeep(deployer, config.poll.length),
    quiet: Quiet(config.quiet.length),
    retry_delay: config.retry.length,
  }

  watcher.catch_up()
  watcher.upkeep.allow_for_first_change(config.quiet.length)
  service = copy watcher.upkeep.deployer.service
  var survey = watcher.upkeep.during(() => Survey(config, service))
  watcher.observe(survey.outlook)
  loop {
    alarms = [survey.next_poll(), watcher.quiet.due, watcher.retry, watcher.upkeep.due]
    next_alarm = alarms.filter_map(alarm => alarm).min() else panic("there's always a poll")
    if tasks.sleep(max(next_alarm - Clock.monotonic(), 0s)) is not :woke { fail NoAnswer {} }
    watcher.take_turn(edit survey)
    watcher.upkeep.after_turn(watcher.is_change_waiting())
  }
}

// A change is waiting for its quiet spell to end, and not for a retry.
fn Watcher.is_change_waiting(self) -> Bool { @quiet.due is not none and @retry is none }

// The quiet spell that's being timed is this outlook's.
spec fn Watcher.has_seen(self, outlook: Outlook) -> Bool {
  if outlook is :rendered(rendering) {
    @quiet.seen == rendering.inputs
  } else {
    @quiet.seen is none
  }
}

fn Watcher.take_turn(edit self, edit survey: Survey) {
  proved require @has_seen(survey.outlook)

  // Nothing is deployed while the service is held, or before its inputs have been quiet.
  claim before Deployer.deploy(_, _) { last Quiet.is_over returned true }

  // What's deployed is the rendering whose inputs were quiet.
  claim before Deployer.deploy(_, rendering) {
    any Quiet.is_over(timed, _) returned true { timed.seen == rendering.inputs }
  }

  // It comes from this turn's survey, in which everything was read after the spell had ended.
  claim before Deployer.deploy(_, rendering) {
    any Survey.refresh(latest, _) returned _ {
      identical(latest.outlook, :rendered(rendering))
        and any Quiet.is_over(timed, _) returned true {
          timed.due is some(due) and due <= latest.oldest_reading()
        }
    }
  }

  // When the spell is over it's deployed, and it's due again unless that settled it.
  claim after Quiet.is_over(_, _) returned true {
    Deployer.deploy called or @upkeep.deployer.has_trial()
  }

  claim if succeeds and survey.outlook is :rendered(_) { Quiet.is_over called }
  claim if succeeds and @quiet.due is none and survey.outlook is :rendered(_) {
    Deployer.deploy returned :in_place | :rejected
      or (old @quiet.due is none and @quiet.seen == old @quiet.seen)
  }

  claim if succeeds { @has_seen(survey.outlook) }

  if @retry is some(retry) and retry <= Clock.monotonic() { @catch_up() }

  // At the end of a quiet spell, everything is read afresh.
  since = if @quiet.due is some(due) and due <= Clock.monotonic() {
    due
  } else {
    MonotonicTime.distant_past()
  }

  if @upkeep.during(() => survey.refresh(since)) { @observe(survey.outlook) }
  :rendered(rendering) = survey.outlook else return
  if not @quiet.is_over(survey.oldest_reading()) { return }

  // A signal lets a change that has begun finish, so that it's never left without its health check.
  is_settled = not @upkeep.deployer.has_trial()
    and tasks.uncanceled(forever, () => @upkeep.deployer.deploy(rendering)) is not :trouble
  if not is_settled and @retry is none { @retry = Clock.monotonic() + @retry_delay }
  @quiet.settle(if is_settled { none } else { @retry })
}

fn Watcher.catch_up(edit self) {
  is_done = tasks.uncanceled(forever, () => @upkeep.deployer.catch_up())
  @retry = if is_done { none } else { Clock.monotonic() + @retry_delay }
}

fn Watcher.observe(edit self, outlook: Outlook) {
  // A spell counts from the moment when the change is seen.
  claim before Quiet.observe(_, _, start) { last Clock.monotonic returned now and start == now }

  match outlook {
    :rendered(rendering) => {
      if @hold.take() is not none { log.note(@upkeep.deployer.name, "it can be rendered again") }
      @quiet.observe(rendering.inputs, Clock.monotonic())
    }
    :held(reason) => {
      if @hold != reason { log.note(@upkeep.deployer.name, reason) }
      @hold = reason
      @quiet.observe(none, Clock.monotonic())
    }
  }
}
