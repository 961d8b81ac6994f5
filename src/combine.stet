// Goes from a catalog of runs to a sum for each sample, and a record of what became of each run.
import ./catalog { Catalog, Entry }
import ./energy { Grid }
import ./runs { Name, RunId }
import ./selection { Decision, Policy, Reference, decide }
import ./sums { Sum }

pub data Outcome { sample: Name, id: RunId, copies: Size, decision: Decision }

// A sample has no sum if all its measurements were set aside.
pub data Combined { references: List<Reference>, outcomes: List<Outcome>, sums: Map<Name, Sum> }

// The entry's sample, if it's a measurement that may be summed.
spec fn accepted_sample(entry: Entry, references: List<Reference>, policy: Policy) -> Name? {
  [run] = entry.versions else return none
  :sample(sample) = run.subject else return none
  if decide(run, references, policy) is :summed(_, _) { sample } else { none }
}

spec fn is_summed(by_sample: Map<Name, Sum>, sample: Name, id: RunId) -> Bool {
  by_sample.get(sample) is some(sum) and sum.members.has(id)
}

pub fn combine(gathered: Catalog, policy: Policy, grid: Grid) -> Combined {
  // The references are the catalog's, and one is accepted only if it's undisputed and passes the
  // checks.
  claim if succeeds {
    selection.are_references_of(result.references, gathered, policy)
  }

  claim if succeeds {
    every reference in result.references {
      if reference.verdict is :accepted(scale) {
        selection.is_sound(gathered, reference.id, scale, policy)
      }
    }
  }

  // A sum holds only accepted measurements of its own sample, with the counts and live time that
  // were read for them, and each on its own reference's scale.
  claim if succeeds {
    every sample, sum in result.sums {
      every id, member in sum.members {
        gathered.entries.get(id) is some(entry)
          and entry.versions is [run]
          and run.subject == :sample(sample)
          and decide(run, result.references, policy) is :summed(_, scale)
          and member.is_made_from(run, scale)
      }
    }
  }

  claim if succeeds {
    every _, sum in result.sums { sum.grid == grid }
  }

  // No accepted measurement is left out.
  claim if succeeds {
    every id, entry in gathered.entries {
      if accepted_sample(entry, result.references, policy) is some(sample) {
        is_summed(result.sums, sample, id)
      }
    }
  }

  references = selection.judge_references(gathered, policy)
  var outcomes = List<Outcome>(), by_sample = Map<Name, Sum>()
  for id, entry in gathered.entries {
    // No run that's still to come is in a sum, and every accepted one before it is.
    invariant every _, sum in by_sample {
      every summed, _ in sum.members { not _rest.has(summed) }
    }

    invariant every done, earlier in gathered.entries {
      if accepted_sample(earlier, references, policy) is some(name) {
        _rest.has(done) or is_summed(by_sample, name, done)
      }
    }

    [run] = entry.versions else {
      outcomes.append(disputed_outcomes(entry))
      continue
    }

    :sample(sample) = run.subject else continue
    decision = decide(run, references, policy)
    if decision is :summed(_, scale) {
      by_sample.get_or_insert_by(sample, () => Sum(grid)).add(run, scale)
    }

    outcomes.push(Outcome { sample, id, copies: entry.copies, decision })
  }

  outcomes.sort_by(outcome => (outcome.sample[..], outcome.id))
  outcomes.dedup()  // A disputed run is listed once for each sample that it's said to be of.
  Combined { references, outcomes, sums: by_sample }
}

fn disputed_outcomes(entry: Entry) -> List<Outcome> {
  entry.versions.filter_map(run => {
    :sample(sample) = run.subject else return none
    Outcome { sample, id: run.id, copies: entry.copies, decision: :set_aside(:disputed) }
  })
}

pub fn Combined.samples(self) -> List<Name> { @sums.keys().sorted() }
