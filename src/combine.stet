// Goes from a catalog of runs to a sum for each sample, and a record of what became of each run.
import ./catalog { Catalog, Entry }
import ./copies { Labels, are_copies, first_copy }
import ./energy { Grid, Span }
import ./references { Policy, Reference, are_references_of, is_sound, judge_references }
import ./runs { Name, Run, RunId }
import ./selection { Decision, decide }
import ./sums { Sum }

pub data Outcome { sample: Name, id: RunId, copies: Size, decision: Decision }

// A sample has no sum if all its measurements were set aside.
pub data Combined { references: List<Reference>, outcomes: List<Outcome>, sums: Map<Name, Sum> }

// The entry's sample, if it's a measurement that may be summed.
spec fn accepted_sample(
  entry: Entry,
  gathered: Catalog,
  references: List<Reference>,
  policy: Policy,
) -> Name? {
  [run] = entry.versions else return none
  :sample(sample) = run.subject else return none
  if decide(run, first_copy(run, gathered), references, policy) is :summed(_, _) {
    sample
  } else {
    none
  }
}

spec fn is_summed(by_sample: Map<Name, Sum>, sample: Name, id: RunId) -> Bool {
  by_sample.get(sample) is some(sum) and sum.members.has(id)
}

// Whether this is what became of one of the catalog's measurements.
spec fn Outcome.is_from(
  self,
  gathered: Catalog,
  references: List<Reference>,
  policy: Policy,
) -> Bool {
  entry = gathered.entries.get(@id) else return false
  @copies == entry.copies and any run in entry.versions {
    run.subject == :sample(@sample)
      and @decision
        == if entry.versions.size == 1 {
          decide(run, first_copy(run, gathered), references, policy)
        } else {
          :set_aside(:disputed)
        }
  }
}

// Whether each of these runs that's a measurement has an outcome under its sample's name.
spec fn are_reported(held: [Run], outcomes: [Outcome]) -> Bool {
  every run in held {
    if run.subject is :sample(sample) {
      any outcome in outcomes { outcome.id == run.id and outcome.sample == sample }
    }
  }
}

pub fn combine(
  gathered: Catalog,
  policy: Policy,
  grid: Grid,
  windows: [Span] = [],
  tallied: [List<Span>] = [],
) -> Combined {
  // The references are the catalog's, and one is accepted only if it's undisputed and passes the
  // checks.
  claim if succeeds { are_references_of(result.references, gathered, policy) }

  claim if succeeds {
    every reference in result.references {
      if reference.verdict is :accepted(scale) { is_sound(gathered, reference.id, scale, policy) }
    }
  }

  // A sum holds only accepted measurements of its own sample, with the counts and live time that
  // were read for them, and each on its own reference's scale.
  claim if succeeds {
    every sample, sum in result.sums {
      every id, member in sum.members {
        gathered.entries.get(id) is some(entry)
          and entry.versions is [run]
          and run.subject == :sample(sample)
          and decide(run, first_copy(run, gathered), result.references, policy) is :summed(_, scale)
          and member.is_made_from(run, scale)
      }
    }
  }

  claim if succeeds {
    every _, sum in result.sums { sum.grid == grid }
  }

  // Nothing that's in a sum is also in the catalog under another label.
  claim if succeeds {
    every _, sum in result.sums {
      every run: Run {
        if gathered.holds(run) and sum.members.has(run.id) {
          every other: Run { not (gathered.holds(other) and are_copies(run, other)) }
        }
      }
    }
  }

  // No accepted measurement is left out.
  claim if succeeds {
    every id, entry in gathered.entries {
      if accepted_sample(entry, gathered, result.references, policy) is some(sample) {
        is_summed(result.sums, sample, id)
      }
    }
  }

  // Every measurement has an outcome, which is the decision that was made about it.
  claim if succeeds {
    every _, entry in gathered.entries { are_reported(entry.versions, result.outcomes) }
  }

  claim if succeeds {
    every outcome in result.outcomes { outcome.is_from(gathered, result.references, policy) }
  }

  // The measurements that are called summed are just the ones in the sums.
  claim if succeeds {
    every outcome in result.outcomes {
      (outcome.decision is :summed(_, _)) == is_summed(result.sums, outcome.sample, outcome.id)
    }
  }

  claim if succeeds {
    every sample, sum in result.sums {
      every id, _ in sum.members {
        any outcome in result.outcomes { outcome.id == id and outcome.sample == sample }
      }
    }
  }

  references = judge_references(gathered, policy)
  labels = Labels(gathered)
  var outcomes = List<Outcome>(), by_sample = Map<Name, Sum>()
  for id, entry in gathered.entries {
    // No run that's still to come is in a sum, and every accepted one before it is.
    invariant every _, sum in by_sample {
      every summed, _ in sum.members { not _rest.has(summed) }
    }

    invariant every done, earlier in gathered.entries {
      if accepted_sample(earlier, gathered, references, policy) is some(name) {
        _rest.has(done) or is_summed(by_sample, name, done)
      }
    }

    invariant every outcome in outcomes { outcome.is_from(gathered, references, policy) }
    invariant every outcome in outcomes {
      if outcome.decision is :summed(_, _) { is_summed(by_sample, outcome.sample, outcome.id) }
    }

    invariant every done, earlier in gathered.entries {
      _rest.has(done) or are_reported(earlier.versions, outcomes)
    }

    [run] = entry.versions else {
      outcomes.append(disputed_outcomes(entry))
      continue
    }

    :sample(sample) = run.subject else continue
    decision = decide(run, labels.first_other(run), references, policy)
    if decision is :summed(_, scale) {
      by_sample.get_or_insert_by(sample, () => Sum(grid, windows, tallied)).add(run, scale)
    }

    outcomes.push(Outcome { sample, id, copies: entry.copies, decision })
  }

  outcomes.sort_by(outcome => (outcome.sample[..], outcome.id))
  outcomes.dedup()  // A disputed run is listed once for each sample that it's said to be of.
  Combined { references, outcomes, sums: by_sample }
}

fn disputed_outcomes(entry: Entry) -> List<Outcome> {
  claim are_reported(entry.versions, result)
  claim every outcome in result {
    outcome.copies == entry.copies
      and outcome.decision == :set_aside(:disputed)
      and any run in entry.versions {
        run.id == outcome.id and run.subject == :sample(outcome.sample)
      }
  }

  entry.versions.filter_map(run => {
    :sample(sample) = run.subject else return none
    Outcome { sample, id: run.id, copies: entry.copies, decision: :set_aside(:disputed) }
  })
}

pub fn Combined.samples(self) -> List<Name> { @sums.keys().sorted() }
