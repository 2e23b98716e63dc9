// Picks the failures to report, since the same one turns up on many papers and at many sizes.
import ./faults { Fault }
import ./trials { Trial }

// A fault, with the positions of the first trial and paper that show it.
pub data Event { fault: Fault, trial: Size, paper: Size }

// A gap seals at a slightly different place on every paper, so all new holes are one event.
pub fn is_same_event(a: Fault, b: Fault) -> Bool {
  a.damage == b.damage and (a.at == b.at or a.damage == :new_hole)
}

// New holes aside, an event only stands for the very same damage in the very same place.
spec fn stands_for(event: Event, fault: Fault) -> Bool {
  event.fault == fault or (event.fault.damage is :new_hole and fault.damage is :new_hole)
}

// Each event really happened where it says, and none repeats an earlier one.
spec fn are_real_and_distinct(events: [Event], trials: [Trial]) -> Bool {
  every later, event in events {
    event.trial < trials.size
      and event.paper < trials[event.trial].outcomes.size
      and trials[event.trial].outcomes[event.paper].faults.has(event.fault)
      and every earlier in 0..later { not stands_for(events[earlier], event.fault) }
  }
}

// Each of these faults has an event, in the trial at this position or an earlier one.
spec fn reports_by(events: [Event], faults: [Fault], trial: Int) -> Bool {
  every fault in faults {
    any event in events { stands_for(event, fault) and event.trial <= trial }
  }
}

// The first `count` trials have all their faults reported.
spec fn covers(events: [Event], trials: [Trial], count: Int) -> Bool {
  every position, trial in trials {
    every outcome in trial.outcomes {
      if position < count { reports_by(events, outcome.faults, position) }
    }
  }
}

// Returns each thing that goes wrong, once, in the first of these trials where it does.
pub fn first_events(trials: [Trial]) -> List<Event> {
  claim are_real_and_distinct(result, trials)
  claim covers(result, trials, trials.size)

  var events = List<Event>()
  for position, trial in trials {
    invariant every event in events { event.trial <= position }

    for paper, outcome in trial.outcomes {
      invariant are_real_and_distinct(events, trials) and covers(events, trials, position)
      invariant every event in events { event.trial <= position }
      invariant every done in 0..paper { reports_by(events, trial.outcomes[done].faults, position) }

      for fault in outcome.faults {
        if events.any(earlier => is_same_event(earlier.fault, fault)) { continue }
        events.push(Event { fault, trial: position, paper })
      }
    }
  }

  events
}
