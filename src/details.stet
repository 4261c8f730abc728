// The answer to `show`: a proposal as it was written, and what has become of it and its numbers.
import ./changes { Mention }
import ./draft { Draft }
import ./proposals { ProposalId }
import ./protocol { Details, NumberEntry }
import ./state { State }

pub fn details_of(state: State, id: ProposalId) -> Details {
  (proposal, original) = (state.proposals.get(id), state.originals.get(id))
  Details {
    proposal: id,
    author: proposal.author,
    title: proposal.title,
    version: proposal.version,
    builds_on: proposal.builds_on,
    status: proposal.status.word(),
    changes: original?.changes,
    numbers: if proposal.is_open() and original?.mentions is some(mentions) {
      number_entries(mentions, state.draft().value)
    } else {
      none
    },
  }
}

fn number_entries(mentions: [Mention], draft: Draft) -> List<NumberEntry> {
  // **The same clause.** An entry has the number that its clause is shown with, if it's shown.
  claim result.size == mentions.size
  claim if draft.shows_its_tokens() {
    every i, it in mentions {
      result[i].was == it.number and every number: Text {
        (result[i].number == number)
          == any shown in draft.clauses { shown.id == it.clause and shown.number == number }
      }
    }
  }

  mentions.map(it => NumberEntry { was: it.number, number: draft.number_of(it.clause) })
}
