// Picks the failures to report, since the same one turns up on many papers and at many sizes.
import ./faults { Fault }
import ./grid { Bitmap }
import ./trials { Trial }

// A fault, with the positions of the first trial and paper that show it.
pub data Event { fault: Fault, trial_index: Size, paper_index: Size }

// A gap seals at a slightly different place on every paper, so two new holes are one event if the
// drawing has only white between them.
pub fn Event.includes(self, fault: Fault, drawing: Bitmap) -> Bool {
  if @fault.damage != fault.damage { return false }
  if fault.damage is :new_hole and @fault.at is some(here) and fault.at is some(there) {
    return here == there or grid.is_white_between(drawing, here, there)
  }

  @fault.at == fault.at
}

// An event only stands for the very same fault, or for a new hole in the same gap.
spec fn stands_for(event: Event, fault: Fault, drawing: Bitmap) -> Bool {
  event.fault == fault
    or (event.fault.damage is :new_hole
      and fault.damage is :new_hole
      and event.fault.at is some(here)
      and fault.at is some(there)
      and grid.is_white_between(drawing, here, there))
}

// Each event really happened where it says, and none repeats an earlier one.
spec fn are_real_and_distinct(events: [Event], trials: [Trial], drawing: Bitmap) -> Bool {
  every later, event in events {
    event.trial_index < trials.size
      and event.paper_index < trials[event.trial_index].outcomes.size
      and trials[event.trial_index].outcomes[event.paper_index].faults.has(event.fault)
      and every earlier in 0..later { not stands_for(events[earlier], event.fault, drawing) }
  }
}

// Each of these faults has an event, in the trial at this position or an earlier one.
spec fn reports_by(events: [Event], faults: [Fault], trial_index: Int, drawing: Bitmap) -> Bool {
  every fault in faults {
    any event in events {
      stands_for(event, fault, drawing) and event.trial_index <= trial_index
    }
  }
}

// The first `count` trials have all their faults reported.
spec fn covers(events: [Event], trials: [Trial], count: Int, drawing: Bitmap) -> Bool {
  every trial_index, trial in trials {
    every outcome in trial.outcomes {
      if trial_index < count { reports_by(events, outcome.faults, trial_index, drawing) }
    }
  }
}

// Returns each thing that goes wrong, once, in the first of these trials where it does.
pub fn first_events(trials: [Trial], drawing: Bitmap) -> List<Event> {
  claim are_real_and_distinct(result, trials, drawing)
  claim covers(result, trials, trials.size, drawing)

  var events = List<Event>()
  for trial_index, trial in trials {
    invariant every event in events { event.trial_index <= trial_index }

    for paper_index, outcome in trial.outcomes {
      invariant every event in events { event.trial_index <= trial_index }

      // Events are only added, so the faults on earlier papers stay reported.
      invariant every done in 0..paper_index {
        reports_by(events, trial.outcomes[done].faults, trial_index, drawing)
      }

      for fault in outcome.faults {
        if events.any(earlier => earlier.includes(fault, drawing)) { continue }
        events.push(Event { fault, trial_index, paper_index })
      }
    }
  }

  events
}
